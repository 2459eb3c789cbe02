// A chart stays under the pointer while it's brushed, however the page is scrolled.
import test_tabs { BoundingBox, BrowserTab, css, open_blank_tab }
import ./page { counts, ranges }

with test_tabs

fn open_still(address: Str, width: Int, height: Int) -> BrowserTab {
  tab = open_blank_tab()
  tab.set_reduced_motion(true)
  tab.resize(width, height)
  tab.visit(address)
  tab
}

fn scroll_down(tab: BrowserTab, pixels: F64) {
  before = tab.bounding_box(css("#map"))
  tab.scroll_by(css("h1"), 0.0, pixels)
  expect tab.bounding_box(css("#map")).y.is_near(before.y - pixels, 1.0)
}

// Drags between two places in the window, which are given as shares of where the target was at
// first. So the pointer doesn't follow a target that moves, just as a hand wouldn't.
fn drag_steadily(tab: BrowserTab, target: Str, from: (F64, F64), to: (F64, F64), moves: Int) {
  box = tab.bounding_box(target)
  for move in 0..=moves {
    done = F64(move) / F64(moves)
    point_in(tab, box, from.0 + done * (to.0 - from.0), from.1 + done * (to.1 - from.1))
    if move == 0 { tab.pointer_down() }
    expect tab.bounding_box(target) == box
  }

  tab.pointer_up()
  expect tab.bounding_box(target) == box
}

fn point_in(tab: BrowserTab, box: BoundingBox, across: F64, down: F64) {
  page = tab.bounding_box(css(".page"))
  (x, y) = (box.x + across * box.width, box.y + down * box.height)
  tab.point_at(css(".page"), x - page.x, y - page.y)
}

fn cell(column: Int, row: Int) -> (F64, F64) {
  ((F64(column) + 0.5) / 121.0, (100.5 - F64(row)) / 101.0)
}

test "a slow drag on a scrolled page selects the cells that it covers" {
  set_time_limit(120s)
  tab = open_still(each("/", "/?tab=list"), 1920, 1080)
  scroll_down(tab, 100.0)
  drag_steadily(tab, css("#map"), cell(72, 40), cell(88, 60), 60)
  expect ranges(tab) == ["0.976 to 0.992", "4.2 to 4.4 M"] and counts(tab) == "357 357 0 0"
}

test "so does one that selects nothing" {
  set_time_limit(120s)
  tab = open_still("/", 1400, 900)
  scroll_down(tab, 100.0)
  drag_steadily(tab, css("#map"), cell(104, 20), cell(100, 35), 47)
  expect ranges(tab) == ["0.96 to 0.972", "4.55 to 4.6 M"] and counts(tab) == "0 0 0 0"
}
