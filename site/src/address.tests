import random
import test_tabs { BrowserTab, css, open_tab, wait }
import ./page { counts, drag_on_map, point_at_cell, ranges }

with test_tabs

test "a link opens the view that it was copied from" {
  tab = open_tab("/?closest=4_5")
  expect counts(tab) == "436 172 264 0" and ranges(tab) == ["4 to 5 M"]
  tab.click("Escaping")
  tab.click("Copy a link to this view")
  expect tab.is_visible("Copied a link to this view.")
  expect (tab.copied() else "").ends_with("/?hide=escaping&closest=4_5")
  tab.reload()
  expect counts(tab) == "172 172 0 0"
}

test "a link keeps which tab is open, and Back returns to the one before" {
  tab = open_tab("/")
  tab.click("Table")
  expect tab.address() == "/?tab=list"
  tab.reload()
  expect tab.count(css("tbody tr")) == 25
  tab.back()
  expect tab.count(css("tbody tr")) == 0 and tab.count(css(".tile")) == 24
}

test "Back undoes a whole drag or a click, and Forward does it again" {
  tab = open_tab("/")
  drag_on_map(tab, (40, 50), (72, 80))
  tab.click("Falling in")
  point_at_cell(tab, 5, 90)
  tab.pointer_down()
  point_at_cell(tab, 20, 70)
  tab.press("escape")
  tab.pointer_up()
  expect counts(tab) == "592 441 151 0"
  tab.back()
  expect counts(tab) == "1,023 441 151 431"
  tab.back()
  expect counts(tab) == "9,140 2,942 1,764 4,434"
  tab.forward()
  expect counts(tab) == "1,023 441 151 431"
}

test "Back brings back a selection that was cleared from the keyboard" {
  tab = open_tab("/")
  drag_on_map(tab, (40, 50), (72, 80))
  tab.press_in("Select all", "enter")
  expect counts(tab) == "9,140 2,942 1,764 4,434"
  tab.back()
  expect counts(tab) == "1,023 441 151 431"
}

// A control, and the keys that make one change with it. A run along a slider or the map is one.
fn controls() -> List<(Text, Text)> {
  [
    ("Launch radius", "right right right"),
    ("Flower tolerance in degrees", "right right"),
    ("Least energy", "right right right"),
    ("Greatest angular momentum", "left left"),
    ("Least closest approach", "right right"),
    ("Greatest rotation per lap", "left left"),
    (css(".plot"), "up right up"),
    ("Chosen energy", "end backspace enter"),
    ("Outward", "enter"),
    ("Escaping", "space"),
    ("Falling in", "space"),
    ("Only flowers", "space"),
    ("Only borderline", "space"),
    ("Square-root radius", "space"),
    ("Close-up", "space"),
    ("Clear the energy brush", "enter"),
    ("Select all", "enter"),
    ("Zoom to selection", "enter"),
    ("Zoom the map out", "enter"),
    ("Back to the first map", "enter"),
    ("Sights", "enter down enter"),
    (css("#others .tile:first-child"), "enter"),
  ]
}

fn use_keys(tab: BrowserTab, control: Str, keys: Str) {
  if tab.count(control) == 0 or tab.is_disabled(control) { return }
  tab.focus(control)
  for key in keys.words() { tab.press(key) }
}

test "Back undoes one change at a time, whichever controls made them and in whatever order" {
  set_time_limit(300s)
  var rng = random.new(each(1, 2, 3)), order = controls()
  rng.shuffle(edit order)
  tab = open_tab("/?hide=escaping&energy=0.96_1.02")
  var visited = [tab.address()].list()
  for (control, keys) in order {
    use_keys(tab, control, keys)
    if tab.address() != visited.last() { visited.push(tab.address()) }
  }

  expect visited.size > 15
  for address in reverse visited[..visited.size - 1] {
    tab.back()
    expect tab.address() == address
  }
}

test "a slider's run ends when another control is used, or the slider is taken hold of again" {
  set_time_limit(120s)
  tab = open_tab("/")
  use_keys(tab, "Launch radius", "right right")
  use_keys(tab, "Outward", "enter")
  use_keys(tab, "Launch radius", "right right")
  slider = tab.bounding_box("Launch radius")
  tab.point_at("Launch radius", slider.width / 2.0, slider.height / 2.0)
  tab.pointer_down()
  for share in [0.7, 1.0] { tab.point_at("Launch radius", slider.width * share, 0.0) }
  tab.pointer_up()
  expect tab.address() == "/?radius=40&heading=outward"
  for query in ["?radius=16&heading=outward", "?radius=14&heading=outward", "?radius=14", ""] {
    tab.back()
    expect tab.address() == "/{query}"
  }
}

test "a quick run of changes isn't undone by the address catching up" {
  tab = open_tab("/?rows=0.8_0.801")
  for row in 1..=40 { tab.type("Least energy", "{row}") }
  tab.click("Pause")
  wait(2s)
  expect ranges(tab) == ["0.8004 to 0.801"]
  expect tab.address() == "/?rows=0.8_0.801&energy=0.8004_0.801"
}

test "a link that's been mangled still opens" {
  tab = open_tab("/?rows=-9e13_9e13&columns=5_5&rotation=-9e15_9e15&radius=lots&e=%20#top")
  expect counts(tab) == "242 242 0 0" and tab.value("Launch radius") == "12"
}
