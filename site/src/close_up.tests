// The close-up. A distance here is from a picture's middle, as a share of the rim's.
import test_tabs { BrowserTab, becomes_true, css, open_blank_tab, open_tab }
import ./page { clock, counts, enter, number, outline, point_at_cell, reach_of, turns_of }
import ./portrait_readers { caption, distance_of, distances, hole_radius, path, place_of, rings }

with test_tabs

fn open_close_up() -> BrowserTab {
  tab = open_tab("/")
  tab.click("Pause")
  expect not tab.is_checked("Close-up")
  tab.click("Close-up")
  tab
}

fn choose(tab: BrowserTab, energy: Str, momentum: Str) {
  enter(tab, "Chosen energy", energy)
  enter(tab, "Chosen angular momentum", momentum)
}

fn choose_tile(tab: BrowserTab, momentum: Str, shape: Str) {
  enter(tab, "Chosen angular momentum", momentum)
  tab.click("Periodic table")
  tab.click(css("#exact button", showing: shape))
}

fn share(distance: F64) -> F64 { (distance / 1000.0).round_to(3) }
fn ring_shares(tab: BrowserTab) -> List<F64> { rings(tab).map(share) }
fn radius_of(tab: BrowserTab, circle: Str) -> F64 { share(number(tab, circle, "r")) }

// Where the path starts and ends.
fn ends(tab: BrowserTab) -> (F64, F64) {
  all = distances(tab)
  (share(all[0]), share(all[all.size - 1]))
}

// How near the path comes, and how far out it goes.
fn extent(tab: BrowserTab) -> (F64, F64) {
  (nearest, farthest) = reach_of(path(tab))
  (share(nearest), share(farthest))
}

// How many times the path turns in all, and inside the rim.
fn turns(tab: BrowserTab) -> (F64, F64) {
  (turns_of(path(tab)).round_to(2), turns_of(path(tab), within: 999.99).round_to(2))
}

test "a close-up draws the chosen flower where it is inside 10 M, and on the rim outside that" {
  set_time_limit(120s)
  tab = open_close_up()
  expect share(hole_radius(tab)) == 0.2 and ring_shares(tab) == [0.606]
  expect caption(tab) == ["Rim: 10 M and beyond"] and radius_of(tab, ".portrait .rim") == 1.0
  expect ends(tab) == (1.0, 1.0) and extent(tab) == (0.606, 1.0) and turns(tab) == (5.0, 2.87)
  shares = distances(tab).map(share)
  var arrivals = 0
  for i in 1..shares.size {
    if shares[i] == 0.606 and shares[i - 1] > 0.606 { arrivals += 1 }
  }

  expect arrivals == 3
  expect share(distance_of(tab, :start)) == 1.0 and share(distance_of(tab, :particle)) == 1.0
  expect tab.texts(css("#inspector dd"))[..2] == ["6.064 M", "23.067 M"]
  expect clock(tab) == "τ 0 M · r 12.0 M"

  // Its tile in the gallery is drawn to the same scale.
  expect outline(tab, "#flowers [aria-pressed=true] path") == path(tab)
  expect tab.count(css(".tile circle[r='200']")) == 22 and tab.count(css(".tile .outside")) == 2
}

test "Square-root radius still applies, the link keeps both switches, and Back undoes each" {
  set_time_limit(120s)
  before = path(open_tab("/"))
  tab = open_close_up()
  tab.click("Square-root radius")
  expect tab.address() == "/?root=true&closeup=true"
  tab.reload()
  expect tab.is_checked("Close-up") and tab.is_checked("Square-root radius")
  expect share(hole_radius(tab)) == 0.447 and ring_shares(tab) == [0.779]
  expect caption(tab) == ["Rim: 10 M and beyond"] and radius_of(tab, ".portrait .rim") == 1.0
  expect extent(tab) == (0.779, 1.0) and turns(tab) == (5.0, 2.87)
  tab.back()
  expect tab.is_checked("Close-up") and not tab.is_checked("Square-root radius")
  tab.back()
  expect not tab.is_checked("Close-up") and path(tab) == before and ring_shares(tab) == [0.263, 1.0]
  expect caption(tab) == [] and tab.count(css(".portrait .rim")) == 0
}

test "a close-up shows the whirls of an orbit that reaches millions of M" {
  set_time_limit(120s)
  tab = open_close_up()
  choose_tile(tab, "4", "1 petal, 4 turns")
  expect tab.count(css("#exact .tile")) == 31 and tab.count(css("#exact circle[r='200']")) == 31
  expect extent(tab) == (0.4, 1.0) and turns(tab) == (4.0, 3.33)
  expect outline(tab, "#exact [aria-pressed=true] path") == path(tab)
  tab.type("Proper time", "500")
  expect share(distance_of(tab, :particle)) == 1.0 and clock(tab).contains(" r 3265831.")
}

test "an orbit that stays inside the rim has both of its rings" {
  set_time_limit(120s)
  tab = open_close_up()
  choose_tile(tab, "3.5", "1 petal, 3 turns")
  expect extent(tab) == (0.588, 0.808) and ring_shares(tab) == [0.588, 0.808]
  expect share(distance_of(tab, :start)) == 0.8
}

test "a falling path goes from the rim to the hole, and an escaping one back to the rim" {
  set_time_limit(120s)
  tab = open_close_up()
  choose(tab, "0.9992", "3.8375")
  expect tab.texts(css("#inspector h2")) == ["Falling in"]
  expect ends(tab) == (1.0, 0.2) and ring_shares(tab) == []
  choose(tab, "1.024", "4.2125")
  expect tab.texts(css("#inspector h2")) == ["Escaping"]
  expect ends(tab) == (1.0, 1.0) and extent(tab) == (0.429, 1.0) and ring_shares(tab) == [0.429]
}

test "the particle at the crest winds from the rim onto its ring" {
  set_time_limit(120s)
  tab = open_close_up()
  choose(tab, "1", "4")
  expect ends(tab) == (1.0, 0.4) and ring_shares(tab) == [0.4]
  expect tab.texts(css("#inspector h2, #inspector .tag")) == ["Orbiting", "Borderline"]
}

const stays_outside = "Stays outside 10 M"

test "an orbit that never comes inside 10 M keeps its own picture, which says so" {
  set_time_limit(120s)
  tab = open_close_up()
  choose(tab, "0.9832", "4.8")
  expect share(hole_radius(tab)) == 0.044 and extent(tab) == (0.264, 1.0)
  expect ring_shares(tab) == [0.264, 1.0] and tab.count(css(".portrait .rim")) == 0
  expect caption(tab) == [stays_outside]
  expect share(distance_of(tab, :start)) == 0.264 and share(distance_of(tab, :particle)) == 0.264
  tab.click("Square-root radius")
  expect share(hole_radius(tab)) == 0.21 and extent(tab) == (0.514, 1.0)
  kept = path(tab)
  tab.click("Close-up")
  expect path(tab) == kept and not tab.has_text(css("body"), stays_outside)
}

test "a path that stays outside 10 M keeps its small picture, in the gallery and under the mouse" {
  set_time_limit(120s)
  tab = open_close_up()
  (far, near) = (flower_tile(tab, "4 petals, 5 turns"), flower_tile(tab, "3 petals, 4 turns"))
  expect radius_of(tab, "{far} circle") == 0.04 and tab.has_text(css(far), stays_outside)
  expect radius_of(tab, "{near} circle") == 0.2 and not tab.has_text(css(near), stays_outside)

  // This cell has E = 0.9832 and L = 4.8.
  point_at_cell(tab, 120, 49)
  expect radius_of(tab, ".preview circle") == 0.044 and tab.has_text(css(".preview"), stays_outside)
}

fn flower_tile(tab: BrowserTab, shape: Str) -> Text {
  index = tab.texts(css("#flowers b")).find(shape) else panic("{shape} isn't in the gallery")
  "#flowers .tile:nth-child({index + 1})"
}

test "a path is a close-up only if it comes inside 10 M, whether or not it's bound" {
  set_time_limit(120s)
  (query, expected) = each(
    ("e=0.98081&l=4.5", stays_outside),
    ("e=0.98082&l=4.5", "Rim: 10 M and beyond"),
    ("radius=40&e=0.9944&l=7.52", stays_outside),
    ("radius=20&e=1.01&l=6", stays_outside),
    ("heading=outward&e=1&l=3.8375", stays_outside),
    ("radius=10&heading=outward&e=1.1&l=0", stays_outside),
    ("radius=9&heading=outward&e=1&l=3.8375", "Rim: 10 M and beyond"),
    ("heading=outward&e=0.99&l=3", "Rim: 10 M and beyond"),
  )
  tab = open_tab("/?{query}")
  ordinary = path(tab)
  tab.click("Close-up")
  expect caption(tab) == [expected] and (path(tab) == ordinary) == (expected == stays_outside)
}

test "a tile of the periodic table that stays outside 10 M keeps its picture too" {
  set_time_limit(120s)
  tab = open_tab("/?l=5.2&tab=periodic")
  ordinary = outline(tab, "#exact path")
  expect tab.texts(css("#exact b")) == ["6 petals, 7 turns"]
  expect not tab.has_text(css("#exact"), stays_outside)
  tab.click("Close-up")
  expect outline(tab, "#exact path") == ordinary and tab.has_text(css("#exact"), stays_outside)
  expect radius_of(tab, "#exact circle") == (2.0 / 93.08).round_to(3)
}

test "the dot and the clock keep their place, and the dot its angle, when the switch changes" {
  set_time_limit(120s)
  tab = open_tab("/")
  tab.type("Proper time", "200")
  ((x, y), time) = (place_of(tab, :particle), clock(tab))
  tab.click("Close-up")
  (near_x, near_y) = place_of(tab, :particle)
  expect share(distance_of(tab, :particle)) == 1.0
    and near_y.atan2(near_x).is_near(y.atan2(x), 1e-6)
  expect clock(tab) == time
}

test "no count, figure, chart or download depends on Close-up" {
  set_time_limit(120s)
  tab = open_tab("/")
  tab.click("Pause")
  var seen = List<List<Text>>()
  for _ in 0..2 {
    expect tab.texts(css(".total")) == ["9,140 of 9,140 particles"]
    tab.click("Download the selection as CSV")
    gallery = tab.texts(css(".tile"))
    tab.click("Periodic table")
    tab.click("Download the periodic table as CSV")
    words =
      gallery + tab.texts(css(".tile, #missing li, #inspector dd, .clock, .switches b, .potential"))
    seen.push(
      words.map(text => text.replace("{stays_outside} ", ""))
        + [counts(tab), outline(tab, ".potential .hill"), outline(tab, ".potential .visited")]
    )
    tab.click("Paths")
    tab.click("Close-up")
  }

  [orbits, tiles, close_orbits, close_tiles] =
    tab.downloads().map(file => file.text()) else panic("there are four")
  expect seen[0] == seen[1] and orbits == close_orbits and tiles == close_tiles
}

test "opening a sight turns Close-up off, and Back turns it on again" {
  set_time_limit(120s)
  tab = open_close_up()
  tab.click("Sights")
  tab.click(each("The periodic table", "The whole atlas"))
  expect not tab.is_checked("Close-up") and rings(tab).size == 2
  tab.back()
  expect tab.is_checked("Close-up") and ring_shares(tab) == [0.606]
}

test "a close-up can be switched on by keyboard, and enlarged" {
  set_time_limit(120s)
  tab = open_tab("/")
  tab.focus("Square-root radius")
  tab.press("tab")
  tab.press("space")
  expect tab.is_checked("Close-up") and tab.is_focused("Close-up")
  width = tab.bounding_box(css(".portrait .hole")).width
  tab.click("Zoom in")
  expect becomes_true(2s, () => tab.bounding_box(css(".portrait .hole")).width > 1.9 * width)
  expect caption(tab) == ["Rim: 10 M and beyond"]
}

test "on any screen the switches are side by side, and the caption is clear of the path" {
  set_time_limit(120s)
  tab = open_blank_tab()
  tab.add_touch_screen()
  tab.resize(each(320, 360, 820, 1280), 800)
  tab.visit("/")
  tab.tap("Close-up")
  expect tab.bounding_box("Close-up").y == tab.bounding_box("Square-root radius").y
  expect not tab.overflows_horizontally(css("html"))
  expect_caption_outside(tab, ".portrait .rim")
  choose(tab, "0.9832", "4.8")
  expect_caption_outside(tab, ".portrait .turn + .turn")
}

fn expect_caption_outside(tab: BrowserTab, ring: Str) {
  name = tab.bounding_box(css(".portrait + figcaption"))
  circle = tab.bounding_box(css(ring))
  across = circle.x + circle.width / 2.0 - (name.x + name.width)
  down = circle.y + circle.height / 2.0 - (name.y + name.height)
  expect across.hypot(down) > circle.width / 2.0
}
