import test_tabs { BrowserTab, css, open_tab }
import ./page { counts, ranges }

with test_tabs

fn across(tab: BrowserTab) -> Text { tab.texts(css(".map .ticks.across span")).join(" ") }

test "zooming to a selection fills it with new particles" {
  tab = open_tab("/")
  expect tab.is_disabled("Zoom to selection") and tab.is_disabled("Back to the first map")
  tab.type("Least energy", "50")
  tab.type("Greatest energy", "81")
  tab.type("Least angular momentum", "40")
  tab.type("Greatest angular momentum", "65")
  tab.click("Zoom to selection")
  expect across(tab) == "3.8 3.85 3.9 3.95 4 4.05 4.1" and ranges(tab).is_empty()
  expect counts(tab) == "12,221 4,475 940 6,806"

  tab.click("Zoom the map out")
  expect across(tab) == "3.7 3.8 3.9 4 4.1 4.2"
  tab.click("Back to the first map")
  expect counts(tab) == "9,140 2,942 1,764 4,434"
}

test "the map can't be zoomed into nothing, or out past its limits" {
  tab = open_tab("/")
  tab.type("Greatest energy", "2")
  expect counts(tab) == "0 0 0 0" and tab.is_disabled("Zoom to selection")
  tab.click("Select all")
  for _ in 0..4 { tab.click("Zoom the map out") }
  expect tab.is_disabled("Zoom the map out") and across(tab) == "0 2 4 6 8"
}

test "zooming to a brush on an outcome keeps that brush" {
  tab = open_tab("/?rotation=2_3")
  expect tab.texts(css(".total")) == ["111 of 9,140 particles"]
  tab.click("Zoom to selection")
  expect tab.texts(css(".total")) == ["689 of 10,890 particles"]
  expect ranges(tab) == ["2 to 3 turns"] and counts(tab) == "689 689 0 0"
  expect tab.address() == "/?rows=0.9525_0.9995&columns=3.58735_4.00015&rotation=2_3"
}
