import test_tabs { BrowserTab, css, open_tab, role }
import ./page { corners, counts, enter, number, outline, point_at_cell, reach_of }
import ./portrait_readers { distances, hole_radius, path, rings }

with test_tabs

fn heading(tab: BrowserTab) -> List<Text> { tab.texts(css("#inspector h2, #inspector .tag")) }

fn start(tab: BrowserTab) -> Text {
  "{tab.value("Chosen energy")} {tab.value("Chosen angular momentum")}"
}

test "the chosen flower's figures are shown, and it's drawn between its two rings" {
  tab = open_tab("/")
  expect heading(tab) == ["3 petals, 5 turns", "Orbiting"]
  expect tab.texts(css("#inspector dd"))
    == ["6.064 M", "23.067 M", "1.667 turns", "0.1°", "(3, 0, 2)"]

  ring = rings(tab)[0]
  expect ring.is_near(1000.0 * 6.064 / 23.067, 0.1)
  expect hole_radius(tab).is_near(1000.0 * 2.0 / 23.067, 0.1)
  drawn = distances(tab)
  expect drawn.size > 600 and drawn.all(distance => ring <= distance <= 1000.0)
  expect outline(tab, "#chart-energy .chosen") == "M31.5 0v100"
}

test "a tile, a click on the map and the arrow keys each choose a particle" {
  tab = open_tab("/")
  tab.click(css(".tile", showing: "4 petals, 11 turns"))
  expect heading(tab) == ["4 petals, 11 turns", "Orbiting", "Borderline"]
  expect tab.has_text(css(".reason"), "within 0.0005 of the barrier's peak.")

  point_at_cell(tab, 56, 70)
  tab.pointer_down()
  tab.pointer_up()
  expect start(tab) == "1 4" and tab.has_text(css(".reason"), "winds for ever")
  expect counts(tab) == "9,140 2,942 1,764 4,434"

  tab.press("right")
  expect start(tab) == "1 4.0125" and heading(tab) == ["Escaping", "Borderline"]
  expect tab.has_text(css(".reason"), "within 0.0005 of the escape energy.")
  tab.press("up")
  tab.press("left")
  expect start(tab) == "1.0008 4" and heading(tab) == ["Falling in"]
  expect tab.texts(css("#inspector dd")) == ["None", "None", "None"]
}

test "any energy and angular momentum can be typed, and a mistake is explained" {
  tab = open_tab("/")
  enter(tab, "Chosen angular momentum", "0")
  expect tab.texts(css(".reason")) == ["It has too little angular momentum to raise a barrier."]

  enter(tab, "Chosen energy", each("lots", "", "1.5"))
  expect tab.texts(role(:alert)) == ["Energy has to be a number from 0.8 to 1.4."]
  expect start(tab) == "0.9688 0"

  // At r = 12 with L = 0, the least energy is √(5/6) = 0.91287092917….
  enter(tab, "Chosen energy", "0.9")
  expect heading(tab) == ["No such particle"] and tab.count(role(:alert)) == 0
  expect tab.has_text(css(".reason"), "an energy of 0.9128709292 to be at 12 M")
  enter(tab, "Chosen energy", "0.9128709291")
  expect heading(tab) == ["No such particle"]
  enter(tab, "Chosen energy", "0.9128709292")
  expect heading(tab) == ["Falling in"]
}

test "an angular momentum over the limit is refused, and a sixth decimal is rounded away" {
  tab = open_tab("/")
  enter(tab, "Chosen angular momentum", "9.00001")
  expect tab.texts(role(:alert)) == ["Angular momentum has to be a number from 0 to 9."]
  expect start(tab) == "0.9688 3.8375" and tab.address() == "/"
  enter(tab, "Chosen angular momentum", "3,900006")
  expect tab.count(role(:alert)) == 0
  expect start(tab) == "0.9688 3.90001" and tab.address() == "/?l=3.90001"
}

test "an energy's tenth decimal can decide its class, and an eleventh is rounded away" {
  tab = open_tab("/?l=3.9")
  for (energy, class) in [("0.9877458769", "Orbiting"), ("0.987745877", "Falling in")] {
    enter(tab, "Chosen energy", energy)
    expect heading(tab) == [class, "Borderline"] and tab.address() == "/?e={energy}&l=3.9"
    expect corners(path(tab)).size > 400
  }

  enter(tab, "Chosen energy", "0.98774539928")
  tab.reload()
  expect start(tab) == "0.9877453993 3.9"
  expect heading(tab) == ["1 petal, 4 turns", "Orbiting", "Borderline"]
}

test "no line of a wide orbit's portrait crosses either of its rings" {
  tab = open_tab("/?e={each("0.9992", "0.99999")}&l=4.2&root={each(false, true)}")
  (nearest, farthest) = reach_of(path(tab))
  expect nearest >= rings(tab)[0]
  expect farthest <= rings(tab)[1]
}

test "the widest orbits are drawn between their turning points" {
  (query, title, turning) = each(
    ("e=0.9999999999&l=4.4", "Orbiting", "6.856 M to 9999999990.82 M"),
    ("e=0.9999996938&l=4", "1 petal, 4 turns", "4.004 M to 3265831.821 M"),
  )
  tab = open_tab("/?{query}&root={each(false, true)}")
  expect heading(tab).first() == title and heading(tab).last() == "Borderline"
  expect tab.texts(css("#inspector dd"))[..2].join(" to ") == turning
  (nearest, farthest) = reach_of(path(tab))
  expect rings(tab)[0] <= nearest < 1.2
  expect 999.99 < farthest <= rings(tab)[1]
}

test "the chosen particle is a flower only within the tolerance" {
  // Two laps of this orbit miss by 5.29°.
  tab = open_tab("/?e=0.976&l=4.01")
  expect heading(tab) == ["Orbiting"]
  tab.type("Flower tolerance in degrees", "6")
  expect heading(tab) == ["2 petals, 3 turns", "Orbiting"]
}

test "the portrait's rings follow the square-root switch" {
  tab = open_tab("/")
  tab.click("Square-root radius")
  ring = rings(tab)[0]
  expect ring.is_near(1000.0 * (6.064 / 23.067).sqrt(), 0.1)
}
