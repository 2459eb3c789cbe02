import test_tabs { css, open_tab }
import ./page { corners, counts, drag_on_map, outline }
import ./portrait_readers { caption }

with test_tabs

test "the page opens with every particle selected, counted and marked" {
  tab = open_tab("/")
  expect counts(tab) == "9,140 2,942 1,764 4,434"
  expect tab.texts(css(".switches.marks b")) == ["300", "122"]
  expect corners(outline(tab, "#map .flower")).size == 300
  expect corners(outline(tab, "#map .borderline")).has((56.5, 30.5))
  expect tab.is_disabled("Select all")
}

test "the switches narrow the selection, and the counts still add up" {
  tab = open_tab("/")
  expect tab.count(css("#cells .selected .falling")) > 0
  tab.click("Falling in")
  expect counts(tab) == "4,706 2,942 1,764 0"
  expect tab.count(css("#cells .selected .falling")) == 0
  tab.click("Only flowers")
  expect counts(tab) == "300 300 0 0"
  tab.click("Select all")
  expect counts(tab) == "9,140 2,942 1,764 4,434" and tab.is_checked("Falling in")
  tab.click("Only borderline")
  expect tab.texts(css(".total")) == ["122 of 9,140 particles"]
}

test "the launch decides which particles there are, and their classes" {
  tab = open_tab("/")
  tab.click("Outward")
  expect counts(tab) == "9,140 2,941 3,751 2,448"
  tab.click("Inward")
  tab.type("Launch radius", "20")
  expect counts(tab) == "8,507 2,749 1,764 3,994"

  // The chosen orbit reaches only 23 M.
  tab.type("Launch radius", "24")
  expect tab.is_visible("No such particle")
}

test "a map where no particle can start says so, and keeps the chosen particle" {
  tab = open_tab("/?rows=0.8_0.801")
  expect tab.texts(css(".total")) == ["0 of 0 particles"]
  expect tab.texts(css(".histogram .chart p")) == List.filled(4, "No particle on this map has one.")
  expect tab.texts(css(".results .empty")) == [
    "No particle on this map has the energy to start at 12 M. Zoom out, or change the launch radius.",
  ]
  expect tab.is_disabled("Download the selection as CSV") and tab.is_disabled("Zoom to selection")
  expect tab.texts(css("#inspector h2")) == ["3 petals, 5 turns"]
}

test "a wider tolerance finds more flowers" {
  tab = open_tab("/")
  tab.type("Flower tolerance in degrees", "8")
  expect tab.texts(css(".switches .flower b")) == ["487"]
  expect corners(outline(tab, "#map .flower")).size == 487
}

test "README.md's example gives the figures that it quotes" {
  set_time_limit(120s)
  tab = open_tab("/?rotation=2_3")
  expect tab.texts(css(".total")) == ["111 of 9,140 particles"]
  tab.click("Zoom to selection")
  expect tab.texts(css(".total")) == ["689 of 10,890 particles"]
  expect corners(outline(tab, "#map .flower")).size == 74
  tab.click(css("#flowers .tile", showing: "3 petals, 7 turns"))
  expect (tab.value("Chosen energy"), tab.value("Chosen angular momentum"))
    == ("0.97741", "3.81783")
  expect tab.texts(css("#inspector dd"))[..4] == ["4.514 M", "36.273 M", "2.334 turns", "0.8°"]
  tab.click("Close-up")
  expect caption(tab) == ["Rim: 10 M and beyond"]
}

test "the page fits a phone, a tablet and a laptop, and a drag doesn't move the map" {
  set_time_limit(120s)
  tab = open_tab("/?rows=0.965_0.985&columns=3.7_3.88&rotation=2_9")
  tab.resize(each(360, 820, 1280), 800)
  before = tab.bounding_box(css("#map"))
  drag_on_map(tab, (41, 51), (43, 53))
  expect tab.bounding_box(css("#map")) == before
  expect not tab.overflows_horizontally(css("html"))
  tab.click("Table")
  expect not tab.overflows_horizontally(css("html"))
}

test "nothing that someone does at random breaks the page" {
  set_time_limit(180s)
  tab = open_tab("/")
  tab.set_frame_rate(5)
  tab.run_random_steps(60)
}
