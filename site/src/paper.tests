// A page test can't see colors, so these read the style sheets. The page is dark on a screen and
// white on paper, and `light-dark(a, b)` gives the color for paper first.
const theme: Str = embed "../style.css"

// The words of some CSS, with its punctuation left out.
fn terms(css: Str) -> List<Text> {
  var plain: Text = css
  for mark in ["(", ")", ",", ";", ":"] { plain = plain.replace(mark, " ") }
  plain.words().list().map(word => "{word}")
}

// The red, green and blue of the color that the terms begin with, if they do.
fn channels(terms: [Text]) -> List<Int>? {
  match terms {
    ["white", ..] => [255, 255, 255]
    ["rgb", red, green, blue, ..] => [try red.to_int(), try green.to_int(), try blue.to_int()]
    [word, ..] => {
      hex = try word.strip_prefix("#")
      value = try hex.parse_digits(16)
      base = if hex.size == 3 { 16 } else { 256 }
      [2, 1, 0].map(place => value / base.pow(place) % base * 255 / (base - 1)).list()
    }
    else => none
  }
}

test "the word Borderline is dark on paper" {
  declared = terms(theme.cut_text("--borderline:").1 else panic("it has a color"))
  on_paper = channels(declared[if declared[0] == "light-dark" { 1 } else { 0 }..])
  expect on_paper is some(color) and color.all(channel => channel < 128)
}
