import test_tabs { css, open_tab }
import ./page { counts, drag_on_map, point_at_cell, ranges }

with test_tabs

const box: List<Text> = ["0.984 to 1.008", "3.8 to 4.2 M"]

test "a drag on the map brushes both of its axes, and a drag inside the brush slides it" {
  tab = open_tab("/")
  drag_on_map(tab, (72, 80), (40, 50))
  expect ranges(tab) == box and counts(tab) == "1,023 441 151 431"
  drawn = ["x", "y", "width", "height"].map(name => tab.attribute(css("#map .brush"), name))
  expect drawn == ["40", "20", "33", "31"]
  expect tab.value("Least energy") == "50"

  // It stops at the map's edge, and keeps its size.
  drag_on_map(tab, (50, 60), (58, 140))
  expect ranges(tab) == ["1 to 1.024", "3.9 to 4.3 M"]
}

test "Escape undoes a drag, and the rest of that drag does nothing" {
  tab = open_tab("/")
  drag_on_map(tab, (40, 50), (72, 80))
  point_at_cell(tab, 5, 90)
  tab.pointer_down()
  point_at_cell(tab, 20, 70)
  expect ranges(tab) != box
  tab.press("escape")
  point_at_cell(tab, 30, 60)
  tab.pointer_up()
  expect ranges(tab) == box
}

test "a second finger is ignored, and an interrupted touch is undone" {
  tab = open_tab("/")
  tab.finger_down(css("#map"), 40.5, 50.5)
  tab.finger_down(css("#map"), 100.0, 90.0, finger: 2)
  tab.finger_move(css("#map"), 72.5, 20.5)
  tab.finger_move(css("#map"), 110.0, 80.0, finger: 2)
  tab.finger_up(finger: 2)
  expect ranges(tab) == box
  tab.cancel_touch()
  expect ranges(tab).is_empty()
}

test "a palm that brushes the screen doesn't undo a drag with the mouse" {
  tab = open_tab("/")
  point_at_cell(tab, 40, 50)
  tab.pointer_down()
  point_at_cell(tab, 72, 80)
  tab.finger_down(css("#chart-energy .chart svg"), 10.0, 50.0)
  tab.cancel_touch()
  tab.pointer_up()
  expect ranges(tab) == box
}

test "whatever another pointer does on any chart, a drag ends as it would have alone" {
  set_time_limit(120s)
  (map, histogram) = (css("#map"), css("#chart-energy .chart svg"))
  (dragged, expected) =
    each((map, "energy=0.984_1.008&momentum=3.8_4.2"), (histogram, "energy=0.976_1.0016"))
  touched = each(map, histogram)
  tab = open_tab("/")
  tab.point_at(dragged, 40.5, 50.5)
  tab.pointer_down()
  tab.point_at(dragged, 60.5, 30.5)
  for does_slide in [false, true] {
    for is_canceled in [false, true] {
      tab.finger_down(touched, 10.0, 80.0)
      if does_slide { tab.finger_move(touched, 90.0, 80.0) }
      if is_canceled { tab.cancel_touch() } else { tab.finger_up() }
    }
  }

  tab.point_at(dragged, 72.5, 20.5)
  tab.pointer_up()
  expect tab.address() == "/?{expected}"
}

test "a drag on a histogram brushes an outcome, and a click clears it" {
  tab = open_tab("/")
  chart = css("#chart-rotation .chart svg")
  tab.point_at(chart, 30.5, 50.0)
  tab.pointer_down()
  tab.point_at(chart, 75.0, 50.0)
  tab.pointer_up()

  // The axis runs from 1.211 to 3.295, so its middle is at their geometric mean.
  expect ranges(tab) == ["1.998 to 3.295 turns"]
  expect counts(tab) == "115 115 0 0"
  tab.click(chart)
  expect counts(tab) == "9,140 2,942 1,764 4,434"
}

test "a brush on energy alone slides on its histogram and on the map, and L gets no brush" {
  tab = open_tab("/?energy=0.984_1.008")

  // From E = 0.992 to E = 1.
  chart = css("#chart-energy .chart svg")
  tab.point_at(chart, 60.5, 50.0)
  tab.pointer_down()
  tab.point_at(chart, 70.5, 50.0)
  tab.pointer_up()
  expect ranges(tab) == ["0.992 to 1.016"] and counts(tab) == "3,751 676 1,244 1,831"

  // From L = 3.8, E = 0.992 to L = 4.2, E = 0.984.
  tab.back()
  drag_on_map(tab, (40, 60), (72, 50))
  expect ranges(tab) == ["0.976 to 1"] and counts(tab) == "3,643 2,074 64 1,505"
}
