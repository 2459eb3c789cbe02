import test_tabs { css, open_tab }

with test_tabs

test "the table lists the selection, most turns first, and a row chooses its particle" {
  tab = open_tab("/?energy=0.9648_0.9648&momentum=3.6875_3.7125")
  tab.click("Table")
  expect tab.texts(css("tbody tr")) == [
    "0.96480 3.70000 Orbiting 4.617 20.017 2.750 4 Borderline",
    "0.96480 3.71250 Orbiting 4.993 19.917 2.180",
    "0.96480 3.68750 Falling in",
  ]
  tab.click(css("tbody tr:first-child button"))
  expect tab.texts(css("#inspector h2")) == ["4 petals, 11 turns"]
}

test "the download has a line for each selected particle" {
  tab = open_tab("/?energy=0.9648_0.9648&momentum=3.6875_3.7")
  tab.click("Download the selection as CSV")
  expect tab.downloads()[0].text() == """
    energy,angular_momentum,launch_radius,heading,class,borderline,closest_approach,farthest_reach,turns_per_lap,petals
    0.9648,3.6875,12,inward,falling,false,,,,
    0.9648,3.7,12,inward,orbiting,true,4.617,20.017,2.75,4

    """
}

test "a later page of the table doesn't outlast a smaller selection" {
  tab = open_tab("/")
  tab.click("Table")
  tab.click(css("button", text: "366"))
  tab.click("Only flowers")
  expect tab.count(css("tbody tr")) == 25 and tab.has_text(css(".results"), " of 300")
}
