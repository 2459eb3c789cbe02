// Ways for page tests to read the page back.
import test_tabs { BrowserTab, css }

// The size of the selection, and then of each class in it.
pub fn counts(tab: BrowserTab) -> Text { tab.texts(css(".total b, .classes b")).join(" ") }

// The pairs of numbers that follow each M or L in a path.
pub fn corners(outline: Str) -> List<(F64, F64)> {
  outline.replace("L", "M").split('M').list().filter_map(part => {
    (x, rest) = part.cut(' ')
    (try x.to_float(), try (try rest).cut('h').0.to_float())
  })
}

pub fn outline(tab: BrowserTab, selector: Str) -> Text {
  tab.attribute(css(selector), "d") else panic("{selector} isn't a path")
}
