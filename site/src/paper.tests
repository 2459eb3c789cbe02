// A page test can't see colors, so these read the style sheets. The page is dark on a screen and
// white on paper, and `light-dark(a, b)` gives the color for paper first.
const theme: Str = embed "../style.css"
const sources: [(Str, Str)] = embed "../src/"

// The words of some CSS, with its punctuation left out.
fn terms(css: Str) -> List<Text> {
  var plain: Text = css
  for sign in ["(", ")", ",", ";", ":"] { plain = plain.replace(sign, " ") }
  plain.words().list().map(word => "{word}")
}

// The red, green and blue of the color that the terms begin with, if they do.
fn channels(terms: [Text]) -> List<Int>? {
  match terms {
    ["white", ..] => [255, 255, 255]
    ["rgb", red, green, blue, ..] => [try red.to_int(), try green.to_int(), try blue.to_int()]
    [word, ..] => {
      hex = try word.strip_prefix("#")
      value = try hex.parse_digits(16)
      base = if hex.size == 3 { 16 } else { 256 }
      [2, 1, 0].map(place => value / base.pow(place) % base * 255 / (base - 1)).list()
    }
    else => none
  }
}

test "the word Borderline is dark on paper" {
  declared = terms(theme.cut_text("--borderline:").1 else panic("it has a color"))
  on_paper = channels(declared[if declared[0] == "light-dark" { 1 } else { 0 }..])
  expect on_paper is some(color) and color.all(channel => channel < 128)
}

fn has_white(line: Str) -> Bool {
  found = terms(line)
  for i in 0..found.size {
    if channels(found[i..]) is some(color) and color.all(channel => channel >= 224) { return true }
  }

  false
}

expect ["a: white;", "a: #f4f6ff;", "a: #fff }", "a: rgb(244 246 255 / 85%);"].all(has_white)
expect not has_white("a: #ffd166; white-space: nowrap; b: rgb(0 0 0 / 70%);")

test "nothing is drawn in white without saying what it is on paper" {
  sheets = sources.filter(((name, _)) => name.ends_with(".css"))
  expect sheets.size > 10
  for (name, sheet) in sheets + [("style.css", theme)] {
    bare = sheet.lines().filter(line => has_white(line) and not line.contains("light-dark("))
    expect (name, bare) == (name, [])
  }
}
