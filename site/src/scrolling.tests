// A chart stays under the pointer while it's brushed, however the page is scrolled.
import test_tabs { BoundingBox, BrowserTab, css, open_blank_tab }
import ./model/measure { Measure }
import ./model/scene { Scene }
import ./model/selection { Filter }
import ./model/sights { sights }
import ./model/span { Span }
import ./page { cell_middle, counts, place_in, ranges, share_of_map }

with test_tabs

fn open_still(address: Str, width: Int, height: Int) -> BrowserTab {
  tab = open_blank_tab()
  tab.set_reduced_motion(true)
  tab.resize(width, height)
  tab.visit(address)
  tab
}

fn scroll_by(tab: BrowserTab, target: Str, pixels: F64) {
  before = tab.bounding_box(target)
  tab.scroll_by(target, 0.0, pixels)
  expect tab.bounding_box(target).y.is_near(before.y - pixels, 1.0)
}

// Drags between two places in the window, which are given as shares of where the target was at
// first. So the pointer doesn't follow a target that moves, just as a hand wouldn't.
fn drag_steadily(tab: BrowserTab, target: Str, from: (F64, F64), to: (F64, F64), moves: Int) {
  box = tab.bounding_box(target)
  for move in 0..=moves {
    done = F64(move) / F64(moves)
    point_in(tab, box, from.0 + done * (to.0 - from.0), from.1 + done * (to.1 - from.1))
    if move == 0 { tab.pointer_down() }
    expect tab.bounding_box(target) == box
  }

  tab.pointer_up()
  expect tab.bounding_box(target) == box
}

fn point_in(tab: BrowserTab, box: BoundingBox, across: F64, down: F64) {
  page = tab.bounding_box(css(".page"))
  (x, y) = place_in(box, (across, down))
  tab.point_at(css(".page"), x - page.x, y - page.y)
}

fn cell(column: Int, row: Int) -> (F64, F64) { share_of_map(cell_middle(column, row)) }

test "a slow drag on a scrolled page selects the cells that it covers" {
  set_time_limit(120s)
  tab = open_still(each("/", "/?tab=list"), 1920, 1080)
  scroll_by(tab, css("#map"), 100.0)
  drag_steadily(tab, css("#map"), cell(72, 40), cell(88, 60), 60)
  expect ranges(tab) == ["0.976 to 0.992", "4.2 to 4.4 M"] and counts(tab) == "357 357 0 0"
}

test "a slow drag on a scrolled page brushes the cells that it covers, though they have no particle" {
  set_time_limit(120s)
  tab = open_still("/", 1400, 900)
  scroll_by(tab, css("#map"), 100.0)
  drag_steadily(tab, css("#map"), cell(104, 20), cell(100, 35), 47)
  expect ranges(tab) == ["0.96 to 0.972", "4.55 to 4.6 M"] and counts(tab) == "0 0 0 0"
}

// Each chart and slider, with a drag that leaves few particles or none on its way.
fn drags() -> List<(Text, (F64, F64), (F64, F64))> {
  var all: List<(Text, (F64, F64), (F64, F64))> = [(css("#map"), cell(110, 5), cell(60, 50))]
  for measure in Measure.all {
    all.push((css("#chart-{measure.name} .chart svg"), (0.995, 0.5), (0.905, 0.5)))
    all.push((css("#chart-{measure.name} .slider"), (0.01, 0.5), (0.99, 0.5)))
  }

  all
}

test "every chart and slider stays still, and selects the same, however the page is scrolled" {
  set_time_limit(300s)
  (open, width) = each(("paths", 1400), ("list", 1400), ("periodic", 1400), ("paths", 820))
  tab = open_still("/?hide=escaping_falling&tab={open}", width, 1000)
  for (target, from, to) in drags() {
    drag_steadily(tab, target, from, to, 3)
    expected = (ranges(tab), counts(tab))
    expect not expected.0.is_empty()
    tab.back()

    // With the target at the window's top, the most depends on what's below it.
    distance = (tab.bounding_box(target).y - 10.0).floor()
    scroll_by(tab, target, distance)
    drag_steadily(tab, target, from, to, 3)
    expect (ranges(tab), counts(tab)) == expected
    scroll_by(tab, target, -distance)
    tab.back()
  }
}

// Whatever changes its size with the selection would move a chart at some width, if not at these.
fn layouts(tab: BrowserTab) -> List<(Int, List<BoundingBox>)> {
  parts = css(".masthead, .counts > *, .counts label, #map, .chart, .slider")
  widths: List<Int> = [320, 340, 364, 420, 600, 690, 780, 850, 1010, 1030, 1150, 1200, 1270, 1920]
  widths.map(width => {
    tab.resize(width, 900)
    (width, tab.bounding_boxes(parts))
  })
}

test "no brush changes the size of a chart, or of anything above it" {
  set_time_limit(120s)
  scene = each(sights.map(sight => sight.scene))
  tab = open_still("/?{scene.query()}", 320, 900)
  before = layouts(tab)

  // These select nothing, and their ranges are long to write.
  (start, outcome) = (Span.between(100_001, 100_003), Span.between(10_001, 10_123))
  filter = Filter { energy: start, momentum: start, closest: outcome, rotation: outcome }
  tab.visit("/?{Scene { ..scene, filter }.query()}")
  expect counts(tab) == "0 0 0 0"
  for i, layout in layouts(tab) { expect layout == before[i] }
}
