import test_tabs { open_tab, wait }
import ./page { counts, drag_on_map, point_at_cell, ranges }

with test_tabs

test "a link opens the view that it was copied from" {
  tab = open_tab("/?closest=4_5")
  expect counts(tab) == "436 172 264 0" and ranges(tab) == ["4 to 5 M"]
  tab.click("Escaping")
  tab.click("Copy a link to this view")
  expect tab.is_visible("Copied a link to this view.")
  expect (tab.copied() else "").ends_with("/?hide=escaping&closest=4_5")
  tab.reload()
  expect counts(tab) == "172 172 0 0"
}

test "Back undoes a whole drag or a click, and Forward does it again" {
  tab = open_tab("/")
  drag_on_map(tab, (40, 50), (72, 80))
  tab.click("Falling in")
  point_at_cell(tab, 5, 90)
  tab.pointer_down()
  point_at_cell(tab, 20, 70)
  tab.press("escape")
  tab.pointer_up()
  expect counts(tab) == "592 441 151 0"
  tab.back()
  expect counts(tab) == "1,023 441 151 431"
  tab.back()
  expect counts(tab) == "9,140 2,942 1,764 4,434"
  tab.forward()
  expect counts(tab) == "1,023 441 151 431"
}

test "Back brings back a selection that was cleared from the keyboard" {
  tab = open_tab("/")
  drag_on_map(tab, (40, 50), (72, 80))
  tab.press_in("Select all", "enter")
  expect counts(tab) == "9,140 2,942 1,764 4,434"
  tab.back()
  expect counts(tab) == "1,023 441 151 431"
}

test "a quick run of changes isn't undone by the address catching up" {
  tab = open_tab("/?rows=0.8_0.801")
  for row in 1..=40 { tab.type("Least energy", "{row}") }
  tab.click("Pause")
  wait(2s)
  expect ranges(tab) == ["0.8004 to 0.801"]
  expect tab.address() == "/?rows=0.8_0.801&energy=0.8004_0.801"
}

test "a link that's been mangled still opens" {
  tab = open_tab("/?rows=-9e13_9e13&columns=5_5&rotation=-9e15_9e15&radius=lots&e=%20#top")
  expect counts(tab).ends_with(" 0 0") and tab.value("Launch radius") == "12"
}
