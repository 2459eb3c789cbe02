// Ways for page tests to read the large picture back. Its middle is at 0, and its rim at 1000.
import test_tabs { BrowserTab, css }
import ./page { corners, number, outline }

pub fn path(tab: BrowserTab) -> Text { outline(tab, ".portrait .track") }

// How far out each corner of the path is.
pub fn distances(tab: BrowserTab) -> List<F64> { corners(path(tab)).map(((x, y)) => x.hypot(y)) }

pub fn hole_radius(tab: BrowserTab) -> F64 { number(tab, ".portrait .hole", "r") }

// The radius of each turning point's ring, with the inner one first.
pub fn rings(tab: BrowserTab) -> List<F64> {
  selectors = [".portrait .hole + .turn", ".portrait .turn + .turn"]
  selectors[..tab.count(css(".portrait .turn"))].map(ring => number(tab, ring, "r"))
}

pub type Dot = start | particle

pub fn place_of(tab: BrowserTab, dot: Dot) -> (F64, F64) {
  (number(tab, ".portrait .{dot.name}", "cx"), number(tab, ".portrait .{dot.name}", "cy"))
}

pub fn distance_of(tab: BrowserTab, dot: Dot) -> F64 {
  (x, y) = place_of(tab, dot)
  x.hypot(y)
}

pub fn caption(tab: BrowserTab) -> List<Text> { tab.texts(css(".portrait + figcaption")) }
