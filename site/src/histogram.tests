import test_tabs { BrowserTab, css, open_tab }
import ./page { corners, counts, number, outline, ranges }

with test_tabs

test "the sliders brush energy and angular momentum, and the other charts follow" {
  tab = open_tab("/")
  tab.type("Least energy", "50")
  tab.type("Greatest energy", "81")
  tab.type("Least angular momentum", "40")
  tab.type("Greatest angular momentum", "73")
  expect tab.texts(css(".range")) == ["0.984 to 1.008", "3.8 to 4.2 M"]
  expect counts(tab) == "1,023 441 151 431"

  // Escaping takes E ≥ 1, which is row 70, and at E = 1 it takes L > 4, which is past column 56.
  escaping = (
    corners(outline(tab, "#chart-energy .escaping")).map(corner => corner.0),
    corners(outline(tab, "#chart-momentum .escaping")).map(corner => corner.0),
  )
  expect escaping.0 == List.filled_by(11, i => F64(70 + i))
  expect escaping.1 == List.filled_by(16, i => F64(57 + i))
  expect outline(tab, "#chart-rotation .escaping") == ""
  expect corners(outline(tab, "#chart-energy .left-out")).size == 97

  tab.click("Clear the energy brush")
  expect tab.texts(css(".range")) == ["3.8 to 4.2 M"]
  expect tab.value("Least energy") == "0" and tab.value("Greatest energy") == "101"
}

test "a slider that's opened all the way again leaves no brush" {
  tab = open_tab("/")
  tab.type("Least rotation per lap", "1")
  expect tab.texts(css(".classes b"))[1..] == ["0", "0"]
  tab.type("Least rotation per lap", "0")
  expect counts(tab) == "9,140 2,942 1,764 4,434"
}

test "thumbs that are pushed together keep one bin" {
  tab = open_tab("/")
  tab.type("Least energy", "101")
  expect tab.texts(css(".range")) == ["1.024 to 1.024"]
  tab.click("Select all")
  tab.type("Greatest angular momentum", "0")
  expect tab.texts(css(".range")) == ["3.3 to 3.3 M"]
}

// The height of each bar of a path, by its bin. A bar is written as "M3 90h1v-40h-1z".
fn heights(tab: BrowserTab, selector: Str) -> Map<Int, F64> {
  var found = Map<Int, F64>()
  for bar in outline(tab, selector).split('M') {
    bin = bar.cut(' ').0.to_int() else continue
    found[bin] = bar.cut_text("v-").1?.cut('h').0.to_float() else panic("a bar has a height")
  }

  found
}

// How many particles of each class a chart draws, given how many its gray bars stand for. The
// square of a bar's height goes by its count, and its classes share that height.
fn drawn_counts(tab: BrowserTab, chart: Str, everything: Int) -> List<Int> {
  var gray = 0.0
  for _, height in heights(tab, "#chart-{chart} .left-out") { gray += height * height }
  classes = ["orbiting", "escaping", "falling"].map(name => heights(tab, "#chart-{chart} .{name}"))
  classes.map(class => {
    var area = 0.0
    for bin, height in class {
      for other in classes { area += height * (other.get(bin) else 0.0) }
    }

    (F64(everything) * area / gray).round().to_int_clamped()
  })
}

test "each chart's bars add up to the selected particles that have its measure" {
  tab = open_tab("/?energy=0.984_1.008&momentum=3.8_4.2")
  expect drawn_counts(tab, "energy", 9140) == [441, 151, 431]
  expect drawn_counts(tab, "momentum", 9140) == [441, 151, 431]
  expect drawn_counts(tab, "closest", 4706) == [441, 151, 0]

  // The particle at the peak orbits, but never finishes a lap.
  expect drawn_counts(tab, "rotation", 2941) == [440, 0, 0]
}

test "moving one end of a sight's brush leaves the other, and Back undoes it" {
  tab = open_tab("/")
  tab.click("Sights")
  tab.click("Slingshots")
  tab.press_in("Least closest approach", "right")
  expect ranges(tab) == ["3.437 to 4.5 M"] and counts(tab) == "1,154 1 1,153 0"
  tab.back()
  expect ranges(tab) == ["3 to 4.5 M"] and counts(tab) == "1,161 1 1,160 0"
}

test "moving one end of a link's brush leaves the other" {
  tab = open_tab("/?closest=5_7")
  expect counts(tab) == "1,982 972 1,010 0"
  tab.press_in("Greatest closest approach", "left")
  expect ranges(tab) == ["5 to 6.964 M"] and counts(tab) == "1,936 948 988 0"
}

test "a brush that's beyond its axis selects nothing more when it's narrowed" {
  tab = open_tab("/?energy=1.1_1.2")
  tab.press_in("Least energy", "right")
  expect ranges(tab) == ["1.1 to 1.2"] and counts(tab) == "0 0 0 0"
  tab.press_in("Least energy", "left")
  expect ranges(tab) == ["1.024 to 1.2"] and counts(tab) == "121 0 50 71"
}

// The two ends of the one brush, as they're written, and the size of the selection.
fn brush_and_count(tab: BrowserTab) -> (List<F64>, Int) {
  ends = ranges(tab)[0].words().list().filter_map(word => word.to_float())
  (ends, counts(tab).cut(' ').0.replace(",", "").to_int() else panic("a count is a number"))
}

// A thumb is 10 pixels wide, and its inner edge points at its value.
fn drag_thumb(tab: BrowserTab, measure: Measure, thumb: Str, by: Int) {
  slider = css("#chart-{measure.name} .slider")
  bins = number(tab, "#chart-{measure.name} .slider input:last-of-type", "max")
  pitch = (tab.bounding_box(slider).width - 20.0) / bins
  edge = tab.value(thumb).to_float() else panic("a thumb is on an edge")
  x = edge * pitch + if by > 0 { 5.0 } else { 15.0 }
  tab.point_at(slider, x, 7.0)
  tab.pointer_down()
  tab.point_at(slider, x + F64(by) * pitch, 7.0)
  tab.pointer_up()
}

test "on each slider, by key or by pointer, a thumb narrows the brush from its own end alone" {
  set_time_limit(120s)
  (measure, low, high) = each(
    (Measure.energy, 0.96011, 1.01011),
    (Measure.momentum, 3.61234, 7.0),
    (Measure.closest, 1.0, 8.888),
    (Measure.rotation, 1.333, 2.222),
  )
  tab = open_tab("/?{measure.name}={low}_{high}")
  tab.click("Pause")
  name = measure.label.lower_ascii()
  var before = brush_and_count(tab)
  for (by_pointer, is_least) in [(false, true), (false, false), (true, true), (true, false)] {
    thumb = if is_least { "Least {name}" } else { "Greatest {name}" }
    if by_pointer {
      drag_thumb(tab, measure, thumb, if is_least { 5 } else { -5 })
    } else {
      tab.press_in(thumb, if is_least { "right" } else { "left" })
    }

    after = brush_and_count(tab)
    (moved, kept) = if is_least { (0, 1) } else { (1, 0) }
    expect after.0[kept] == before.0[kept] and after.0[moved] != before.0[moved]
    expect before.0[0] <= after.0[0] and after.0[1] <= before.0[1] and after.1 <= before.1
    before = after
  }
}
