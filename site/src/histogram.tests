import test_tabs { css, open_tab }
import ./page { corners, counts, outline }

with test_tabs

test "the sliders brush energy and angular momentum, and the other charts follow" {
  tab = open_tab("/")
  tab.type("Least energy", "50")
  tab.type("Greatest energy", "81")
  tab.type("Least angular momentum", "40")
  tab.type("Greatest angular momentum", "73")
  expect tab.texts(css(".range")) == ["0.984 to 1.008", "3.8 to 4.2 M"]
  expect counts(tab) == "1,023 441 151 431"

  // Escaping takes E ≥ 1, which is row 70, and at E = 1 it takes L > 4, which is past column 56.
  escaping = (
    corners(outline(tab, "#chart-energy .escaping")).map(corner => corner.0),
    corners(outline(tab, "#chart-momentum .escaping")).map(corner => corner.0),
  )
  expect escaping.0 == List.filled_by(11, i => F64(70 + i))
  expect escaping.1 == List.filled_by(16, i => F64(57 + i))
  expect outline(tab, "#chart-rotation .escaping") == ""
  expect corners(outline(tab, "#chart-energy .left-out")).size == 97

  tab.click("Clear the energy brush")
  expect tab.texts(css(".range")) == ["3.8 to 4.2 M"]
  expect tab.value("Least energy") == "0" and tab.value("Greatest energy") == "101"
}

test "a slider that's opened all the way again leaves no brush" {
  tab = open_tab("/")
  tab.type("Least rotation per lap", "1")
  expect tab.texts(css(".classes b"))[1..] == ["0", "0"]
  tab.type("Least rotation per lap", "0")
  expect counts(tab) == "9,140 2,942 1,764 4,434"
}

test "thumbs that are pushed together keep one bin" {
  tab = open_tab("/")
  tab.type("Least energy", "101")
  expect tab.texts(css(".range")) == ["1.024 to 1.024"]
  tab.click("Select all")
  tab.type("Greatest angular momentum", "0")
  expect tab.texts(css(".range")) == ["3.3 to 3.3 M"]
}
