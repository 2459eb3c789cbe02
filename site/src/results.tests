import random
import test_tabs { BrowserTab, css, open_tab }

with test_tabs

// Each of these replaces what the panel shows, or changes the particles that are in it.
table Detour | clicks: List<Text> {
  periodic   | ["Periodic table"]
  empty      | ["Orbiting", "Escaping", "Falling in", "Select all"]
  flowers    | ["Only flowers", "Orbiting", "Select all"]
  launch     | ["Outward", "Inward"]
  zoom       | ["Zoom the map out", "Back to the first map"]
  sight      | ["Sights", "The periodic table", "Sights", "The whole atlas"]
  back       | ["Periodic table"]
}

// The column that the table is sorted by, its first row, and how many rows it has on a page.
fn order_and_rows(tab: BrowserTab) -> (List<Text>, Int) {
  (tab.texts(css("th[aria-sort], tbody tr:first-child")), tab.count(css("tbody tr")))
}

// Those, and how many flowers the gallery has.
fn settings(tab: BrowserTab) -> ((List<Text>, Int), Int) {
  tab.click("Table")
  listed = order_and_rows(tab)
  tab.click("Paths")
  (listed, tab.count(css("#flowers .tile")))
}

test "what's set in the panel lasts until it's changed or reloaded, whatever happens in between" {
  set_time_limit(300s)
  var rng = random.new(each(1, 2)), detours = Detour.all.list()
  rng.shuffle(edit detours)
  tab = open_tab("/")
  tab.click("Pause")
  first = settings(tab)
  for i, detour in detours {
    tab.click(css(".more"))
    flowers = tab.count(css("#flowers .tile"))
    tab.click("Table")
    tab.click(css("th button", text: ["Energy", "L / M", "Closest / M", "Petals"][rng.below(4)]))
    tab.type("Rows per page", ["10", "50", "100"][i % 3])
    listed = order_and_rows(tab)

    if rng.below(2) == 0 { tab.click("Paths") }
    for name in detour.clicks { tab.click(name) }
    if detour == :back { tab.back() }
    expect settings(tab) == (listed, flowers)
  }

  expect settings(tab) != first
  tab.reload()
  expect settings(tab) == first
}
