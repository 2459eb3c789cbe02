// Ways for page tests to read the page back.
import math { tau }
import test_tabs { BoundingBox, BrowserTab, css }

// The size of the selection, and then of each class in it.
pub fn counts(tab: BrowserTab) -> Text { tab.texts(css(".total b, .classes b")).join(" ") }

pub fn clock(tab: BrowserTab) -> Text { tab.texts(css(".clock")).join("") }

// The pairs of numbers that follow each M or L in a path.
pub fn corners(outline: Str) -> List<(F64, F64)> {
  outline.replace("L", "M").split('M').list().filter_map(part => {
    (x, rest) = part.cut(' ')
    (try x.to_float(), try (try rest).lower_ascii().cut('h').0.to_float())
  })
}

pub fn outline(tab: BrowserTab, selector: Str) -> Text {
  tab.attribute(css(selector), "d") else panic("{selector} isn't a path")
}

// The middle of a cell, in the map's own coordinates. Rows count up from the lowest energy.
pub fn cell_middle(column: Int, row: Int) -> (F64, F64) { (F64(column) + 0.5, 100.5 - F64(row)) }

// How far across and down the map such a place is, from 0 to 1.
pub fn share_of_map(place: (F64, F64)) -> (F64, F64) { (place.0 / 121.0, place.1 / 101.0) }

// Where in the window a box has the place that's these shares across and down it.
pub fn place_in(box: BoundingBox, share: (F64, F64)) -> (F64, F64) {
  (box.x + share.0 * box.width, box.y + share.1 * box.height)
}

pub fn point_at_cell(tab: BrowserTab, column: Int, row: Int) {
  (x, y) = cell_middle(column, row)
  tab.point_at(css("#map"), x, y)
}

pub fn drag_on_map(tab: BrowserTab, from: (Int, Int), to: (Int, Int)) {
  point_at_cell(tab, from.0, from.1)
  tab.pointer_down()
  point_at_cell(tab, to.0, to.1)
  tab.pointer_up()
}

pub fn enter(tab: BrowserTab, field: Str, text: Str) {
  tab.type(field, text)
  tab.press("enter")
}

// What each brush takes in.
pub fn ranges(tab: BrowserTab) -> List<Text> { tab.texts(css(".range")) }

pub fn number(tab: BrowserTab, selector: Str, attribute: Str) -> F64 {
  tab.attribute(css(selector), attribute)?.to_float() else panic("{attribute} isn't a number")
}

// How near to the origin a path's lines come, and how far from it they go.
pub fn reach_of(path: Str) -> (F64, F64) {
  points = corners(path)
  var nearest = points[0].0.hypot(points[0].1), farthest = nearest
  for i in 1..points.size {
    ((x, y), (to_x, to_y)) = (points[i - 1], points[i])
    (dx, dy) = (to_x - x, to_y - y)
    if dx == 0.0 and dy == 0.0 { continue }
    share = (-(x * dx + y * dy) / (dx * dx + dy * dy)).clamp(0.0, 1.0)
    nearest = min(nearest, (x + share * dx).hypot(y + share * dy))
    farthest = max(farthest, to_x.hypot(to_y))
  }

  (nearest, farthest)
}

// How many times a path goes counterclockwise round the origin, along its lines that come nearer
// than `within` at either end.
pub fn turns_of(path: Str, within: F64 = 2000.0) -> F64 {
  points = corners(path)
  var angle = 0.0
  for i in 1..points.size {
    ((x, y), (to_x, to_y)) = (points[i - 1], points[i])
    if min(x.hypot(y), to_x.hypot(to_y)) >= within { continue }
    angle += (y * to_x - x * to_y).atan2(x * to_x + y * to_y)
  }

  angle / tau
}
