import test_tabs { BrowserTab, css, open_blank_tab, open_tab, wait }
import ./page { clock, corners, outline }
import ./portrait_readers { distance_of, hole_radius, path, place_of }

with test_tabs

fn clock_at(tab: BrowserTab, notch: Int) -> Text {
  tab.type("Proper time", "{notch}")
  clock(tab)
}

test "the particle moves until it's paused, and starts over when another is chosen" {
  tab = open_tab("/")
  wait(500ms)
  tab.click("Pause")
  paused = clock(tab)
  expect paused != "τ 0 M · r 12.0 M"
  wait(1s)
  expect clock(tab) == paused
  tab.click(css(".tile", showing: "1 petal, 2 turns"))
  expect clock(tab) == "τ 0 M · r 12.0 M" and tab.is_visible("Play")
}

test "the slider takes a falling particle to the horizon" {
  tab = open_tab("/")
  tab.type("Chosen angular momentum", "0")
  tab.type("Chosen energy", "1")
  tab.press("enter")
  tab.type("Proper time", "1000")

  // Dropping straight in with E = 1 takes (√2 / 3)(12^1.5 − 2^1.5) = 18.26.
  expect clock(tab) == "τ 18 M · r 2.0 M" and tab.is_visible("Play")
  expect corners(outline(tab, ".potential .particle"))[0].0 == 0.0
  expect outline(tab, ".potential .turns") == ""
}

test "the slider takes an escaping particle out to twice its launch radius, or at least 20 M" {
  tab = open_tab("/?e=1.024&l=4.2125")
  expect tab.texts(css("#inspector h2, #inspector dd"))[..2] == ["Escaping", "4.287 M"]
  expect clock_at(tab, 500) == "τ 53 M · r 6.7 M"
  expect clock_at(tab, 1000) == "τ 106 M · r 24.0 M"
  tab.type("Launch radius", "6")
  expect clock_at(tab, 1000) == "τ 74 M · r 20.0 M"
}

test "the energy line meets the potential at the turning points, and is above it between them" {
  tab = open_tab("/")
  [inner, outer] = corners(outline(tab, ".potential .turns")) else panic("there are two")
  expect corners(outline(tab, ".potential .visited")) == [inner, outer]

  // The chart runs from 2 M to 1.7 times the farthest reach of 23.067 M.
  expect inner.0.is_near(37.27, 0.02) and outer.0.is_near(82.17, 0.02)
  expect tab.texts(css(".potential .across span")) == ["2", "5", "10", "20"]
  for (x, y) in corners(outline(tab, ".potential .hill")) {
    if inner.0 < x < outer.0 { expect y >= inner.1 }
    if inner.0 - 5.0 < x < inner.0 or x > outer.0 { expect y <= inner.1 }
  }
}

test "nothing moves by itself for someone who asks for less motion" {
  tab = open_blank_tab()
  tab.set_reduced_motion(true)
  tab.visit("/")
  wait(500ms)
  expect clock(tab) == "τ 0 M · r 12.0 M" and tab.is_visible("Play")
}

test "the dot goes counterclockwise, by 5/3 of a turn in each lap" {
  tab = open_tab("/")
  expect corners(path(tab))[1].1 < 0.0

  // The first and second of its three laps end at 12 M, which is drawn at 520.
  for (notch, x, y) in [("333", -260.0, 450.0), ("667", -260.0, -450.0)] {
    tab.type("Proper time", notch)
    (across, down) = place_of(tab, :particle)
    expect across.is_near(x, 12.0) and down.is_near(y, 12.0)
  }
}

test "the potential's labels are level with their energies" {
  tab = open_tab("/?e=0.97&l=3.8375")
  chart = tab.bounding_box(css(".potential svg"))
  line = chart.y + chart.height * corners(outline(tab, ".potential .energy"))[0].1 / 100.0
  label = tab.bounding_box(css(".potential .up span", text: "0.97"))
  expect (label.y + label.height / 2.0).is_near(line, 1.0)
}

test "the widest orbit's clock and labels have room" {
  tab = open_tab("/?e=0.9999999999&l=4.4")
  tab.resize(each(360, 1280), 800)

  // Its seven laps take 2.22e15 M each, and this is the middle of the fourth.
  tab.type("Proper time", "500")
  expect clock(tab).starts_with("τ 7.78e15 M · r 1")
    and tab.bounding_box("Proper time").width > 60.0
  expect tab.texts(css(".potential .across span")) == ["2", "1000", "1000000", "1000000000"]
  labels = tab.bounding_boxes(css(".potential .across span"))
  for i in 1..labels.size { expect not labels[i].overlaps(labels[i - 1]) }
  expect not tab.overflows_horizontally(css("#inspector"))
}

// These are from a calculation to 40 digits.
test "the clock's radius is right on a wide orbit" {
  tab = open_tab("/?e=0.9992&l=4")
  expect clock_at(tab, 58) == "τ 28495 M · r 1100.3 M"
  expect clock_at(tab, 1000) == "τ 491299 M · r 12.0 M"
  tab.visit("/?e=0.9999996938&l=4")
  expect clock_at(tab, 1) == "τ 13110740 M · r 91269.9 M"
  expect clock_at(tab, 263) == "τ 3.45e9 M · r 2789850.3 M"
  tab.visit("/?e=0.9999999999&l=4.4")
  expect clock_at(tab, 143) == "τ 2.22e15 M · r 2.7949e8 M"
  expect clock_at(tab, 1000) == "τ 1.56e16 M · r 12.0 M"
}

test "the dot is where the clock says" {
  tab = open_tab("/?e=0.9992&l=4")
  expect clock_at(tab, 58).ends_with("r 1100.3 M")

  // The hole is 2 M in radius.
  expect (2.0 * distance_of(tab, :particle) / hole_radius(tab)).is_near(1100.3, 0.05)
}
