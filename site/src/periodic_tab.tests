import test_tabs { BrowserTab, css, open_tab }
import ./page { corners, counts, enter, outline, reach_of }

with test_tabs

fn open_periodic_table(momentum: Str) -> BrowserTab {
  tab = open_tab("/")
  tab.click("Periodic table")
  enter(tab, "Chosen angular momentum", momentum)
  tab
}

fn tiles(tab: BrowserTab) -> List<Text> { tab.texts(css("#exact .thumbnail")) }
fn missing(tab: BrowserTab) -> List<Text> { tab.texts(css("#missing li")) }
fn tile_of(shape: Str) -> Text { css("#exact button", showing: shape) }

test "the periodic table has a tile for each shape that exists, whatever is selected" {
  tab = open_tab("/")
  tab.click("Periodic table")
  shown = tiles(tab)
  expect shown.size == 30 and tab.count(css("#exact .edge")) == 20
  expect shown[0] == "5 petals, 8 turns (5, 0, 3) E 0.9646547073"
  expect shown[29] == "1 petal, 4 turns (1, 3, 0) E 0.9803574806 Borderline"
  expect missing(tab).size == 6
  expect missing(tab)[0] == "2 petals, 3 turns needs L from 3.86703 to 4.1846"
  expect tab.texts(css(".total")) == ["9,140 of 9,140 particles"]

  for class in ["Orbiting", "Escaping", "Falling in"] { tab.click(class) }
  tab.type("Least energy", "90")
  expect counts(tab) == "0 0 0 0" and tiles(tab) == shown and missing(tab).size == 6
}

test "a tile chooses its orbit, and the link opens the same particle and the same tab" {
  tab = open_periodic_table("3.9")
  expect tiles(tab).size == 31 and tiles(tab).has("1 petal, 2 turns (1, 1, 0) E 0.9852497633")
  tab.click(tile_of("1 petal, 4 turns"))
  expect tab.address() == "/?e=0.9877453993&l=3.9&tab=periodic" and tab.count(css(".toast")) == 0
  tab.reload()
  expect tab.value("Chosen energy") == "0.9877453993"
  expect tab.texts(css("#inspector dd")) == ["4.118 M", "73.882 M", "4 turns", "0.0°", "(1, 3, 0)"]
  expect tab.texts(css("#inspector .tag")) == ["Orbiting", "Borderline"]
  expect tab.texts(css("#exact [aria-pressed=true] b")) == ["1 petal, 4 turns"]
}

test "a tile moves the launch if it has to, and one Back undoes both" {
  tab = open_periodic_table("3.5")
  shown = tiles(tab)
  expect shown.size == 17
  if each(false, true) {
    tab.press_in(tile_of("1 petal, 3 turns"), "enter")
    expect tab.is_focused(tile_of("1 petal, 3 turns"))
  } else {
    tab.click(tile_of("1 petal, 3 turns"))
  }

  expect (tab.value("Launch radius"), tab.value("Chosen energy")) == ("8", "0.9453366158")
  expect tab.is_visible("This orbit can't start at 12 M, so the launch has moved to 8 M.")
  expect tab.texts(css("#inspector dd"))[..2] == ["5.878 M", "8.077 M"]
  expect tab.texts(css(".total")) == ["7,927 of 7,927 particles"] and tiles(tab) == shown
  tab.back()
  expect (tab.value("Launch radius"), tab.value("Chosen energy")) == ("12", "0.9688")
  expect tab.address() == "/?l=3.5&tab=periodic"
}

test "a launch that's too near moves out, and keeps its heading" {
  // This orbit runs from 8.19 to 16.11 M.
  tab = open_tab("/?radius=6&heading=outward&l=3.9&tab=periodic")
  tab.click(tile_of("2 petals, 3 turns"))
  expect tab.address() == "/?radius=9&heading=outward&e=0.9629031378&l=3.9&tab=periodic"
}

test "a tile whose orbit crosses no whole radius says why it can't be chosen" {
  tab = open_periodic_table("3.48569")
  why = "It runs from 6.73 to 6.77 M, so it can't start at any whole radius from 6 to 40 M."
  expect tiles(tab)[0] == "{why} 1 petal, 3 turns (1, 2, 0) E 0.9441180097 Borderline"
  expect tab.count(tile_of("1 petal, 3 turns")) == 0 and tab.count(tile_of("1 petal, 4 turns")) == 1

  enter(tab, "Chosen angular momentum", "3.48568")
  expect not tab.has_text(css("#exact"), "1 petal, 3 turns")
  expect missing(tab).has("1 petal, 3 turns needs L from 3.48569 to 4.0002")
}

test "a periodic table can have one tile, or none" {
  tab = open_periodic_table("4.4")
  expect tiles(tab) == ["3 petals, 4 turns (3, 0, 1) E 0.9944438671"] and missing(tab).size == 35
  for momentum in ["3.4", "9"] {
    enter(tab, "Chosen angular momentum", momentum)
    expect tiles(tab).is_empty() and missing(tab).count(line => line.contains("needs L from")) == 36
    expect tab.has_text(css(".empty"), "None of these shapes closes at L = {momentum}.")
  }
}

test "a shape's last tile reaches millions of M" {
  tab = open_periodic_table("4")
  expect tiles(tab).last() == "1 petal, 4 turns (1, 3, 0) E 0.9999996938 Borderline"
  enter(tab, "Chosen angular momentum", "4.00001")
  expect not tab.has_text(css("#exact"), "1 petal, 4 turns")
  expect missing(tab).has("1 petal, 4 turns needs L from 3.47089 to 4")
}

test "a tile's path closes between its turning points, and follows the square-root switch" {
  tab = open_tab("/?l=3.9&tab=periodic")
  for innermost in [1000.0 * 8.19 / 16.11, 1000.0 * (8.19 / 16.11).sqrt()] {
    path = outline(tab, "#exact .tile:first-child path")
    (nearest, farthest) = reach_of(path)
    expect nearest.is_near(innermost, 0.1) and 999.9 < farthest <= 1000.0
    (first, last) = (corners(path)[0], corners(path)[corners(path).size - 1])
    expect (first.0 - last.0).hypot(first.1 - last.1) < 0.1
    tab.click("Square-root radius")
  }
}

test "the periodic table fits a phone, and no tag is over a path" {
  tab = open_tab("/?l=3.48569&tab=periodic")
  tab.resize(each(360, 1280), 800)
  expect not tab.overflows_horizontally(css("html"))
  (tags, pictures) =
    (tab.bounding_boxes(css("#exact .edge")), tab.bounding_boxes(css("#exact svg")))
  expect tags.size > 5 and not tags.any(tag => pictures.any(picture => tag.overlaps(picture)))
}

test "the periodic table's download has a row for each tile, even one that can't be chosen" {
  tab = open_tab("/?l=3.9&hide=orbiting_escaping_falling&tab=periodic")
  tab.click("Download the periodic table as CSV")
  rows = tab.downloads()[0].text().lines()
  expect rows.size == 1 + 31
  expect rows[0]
    == "petals,turns,energy,angular_momentum,closest_approach,farthest_reach,borderline"
  expect rows[1] == "2,3,0.9629031378,3.9,8.19,16.11,false"
  expect rows[31] == "1,4,0.9877453993,3.9,4.118,73.882,true"

  enter(tab, "Chosen angular momentum", "3.48569")
  tab.click("Download the periodic table as CSV")
  expect tab.downloads()[1].text().lines()[1] == "1,3,0.9441180097,3.48569,6.73,6.77,true"
  enter(tab, "Chosen angular momentum", "9")
  expect tab.is_disabled("Download the periodic table as CSV")
}

test "nothing that someone does at random breaks the periodic table" {
  set_time_limit(180s)
  tab = open_tab("/?l=3.5&tab=periodic")
  tab.set_frame_rate(5)
  tab.run_random_steps(30)
}
