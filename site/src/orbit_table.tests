import test_tabs { BrowserTab, css, open_tab }
import ./page { counts, point_at_cell }

with test_tabs

test "the table lists the selection, most turns first, and a row chooses its particle" {
  tab = open_tab("/?energy=0.9648_0.9648&momentum=3.6875_3.7125")
  tab.click("Table")
  expect tab.texts(css("tbody tr")) == [
    "0.96480 3.70000 Orbiting 4.617 20.017 2.750 4 Borderline",
    "0.96480 3.71250 Orbiting 4.993 19.917 2.180",
    "0.96480 3.68750 Falling in",
  ]
  tab.click(css("tbody tr:first-child button"))
  expect tab.texts(css("#inspector h2")) == ["4 petals, 11 turns"]
}

test "the download has a line for each selected particle" {
  tab = open_tab("/?energy=0.9648_0.9648&momentum=3.6875_3.7")
  tab.click("Download the selection as CSV")
  expect tab.downloads()[0].text() == """
    energy,angular_momentum,launch_radius,heading,class,borderline,closest_approach,farthest_reach,turns_per_lap,petals
    0.9648,3.6875,12,inward,falling,false,,,,
    0.9648,3.7,12,inward,orbiting,true,4.617,20.017,2.75,4

    """
}

test "the download has an outward particle's farthest reach, if it comes back" {
  tab = open_tab("/?heading=outward&energy=0.9992_1&momentum=3.8375_3.8375")
  tab.click("Download the selection as CSV")
  expect tab.downloads()[0].text().lines()[1..] == [
    "0.9992,3.8375,12,outward,falling,false,,1243.105,,",
    "1,3.8375,12,outward,escaping,true,,,,",
  ]
}

test "a later page of the table doesn't outlast a smaller selection" {
  tab = open_tab("/")
  tab.click("Table")
  tab.click(css("button", text: "366"))
  tab.click("Only flowers")
  expect tab.count(css("tbody tr")) == 25 and tab.has_text(css(".results"), " of 300")
  tab.click("Only flowers")
  expect tab.texts(css("[aria-current=page]")) == ["12"]
  for name in ["Paths", "Table"] { tab.click(name) }
  expect tab.texts(css("[aria-current=page]")) == ["1"]
}

fn sorted_by(tab: BrowserTab) -> (List<Text>, Text?) {
  header = css("th[aria-sort]")
  (tab.texts(header), tab.attribute(header, "aria-sort"))
}

test "the order and the rows per page last through a brush from the hatched part, and other tabs" {
  set_time_limit(120s)
  tab = open_tab("/?tab=list")
  tab.click("Closest / M")
  tab.type("Rows per page", "100")

  // From L = 4.65, E = 0.952, by way of a brush that's empty, to L = 3.9, E = 0.992.
  point_at_cell(tab, 108, 10)
  tab.pointer_down()
  point_at_cell(tab, 104, 14)
  expect counts(tab) == "0 0 0 0"
  point_at_cell(tab, 48, 60)
  tab.pointer_up()
  expect counts(tab) == "1,770 1,758 0 12"
  expect sorted_by(tab) == (["Closest / M"], "ascending") and tab.count(css("tbody tr")) == 100

  for name in ["Paths", "Periodic table", "Table"] { tab.click(name) }
  expect sorted_by(tab) == (["Closest / M"], "ascending") and tab.count(css("tbody tr")) == 100
}
