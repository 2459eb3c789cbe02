import test_tabs { css, open_tab, role }
import ./page { counts }

with test_tabs

test "each sight shows what its note says" {
  set_time_limit(120s)
  (name, note, expected, chosen) = each(
    ("Zoom and whirl", "whirls round", "1,559 1,559 0 0", "6 petals, 13 turns"),
    ("Where three fates meet", "slightest nudge", "12,221 4,656 1,466 6,099", "Orbiting"),
    ("Slingshots", "still get away", "1,161 1 1,160 0", "Escaping"),
    ("The last stable orbits", "a sliver", "7,646 1,847 0 5,799", "4 petals, 11 turns"),
    ("Nearly Newton", "Mercury", "7,909 5,852 2,057 0", "Orbiting"),
    ("What goes up", "Thrown outward", "9,140 2,941 3,751 2,448", "Falling in"),
    ("The periodic table", "just one energy", "9,140 2,942 1,764 4,434", "3 petals, 5 turns"),
  )
  tab = open_tab("/?hide=orbiting&tolerance=1")
  tab.click("Sights")
  tab.click(name)
  expect counts(tab) == expected and tab.texts(css("#inspector h2")) == [chosen]
  expect tab.has_text(css(".note"), note)

  tab.click("Only flowers")
  expect tab.has_text(css(".note"), "Drag on any chart")
}

test "a sight leaves the table of the selection open" {
  tab = open_tab("/?tab=list")
  tab.click("Sights")
  tab.click("Slingshots")
  expect tab.address().contains("&tab=list&") and tab.count(css("tbody tr")) == 25
}

test "the periodic table's sight opens its tab at L = 3.9, and another sight leaves it" {
  tab = open_tab("/?tab=list")
  tab.click("Sights")
  tab.click("The periodic table")
  expect tab.value("Chosen angular momentum") == "3.9" and tab.count(css("#exact .tile")) == 31
  expect tab.texts(css("#exact [aria-pressed=true] b")) == ["3 petals, 5 turns"]
  tab.click("Sights")
  tab.click("The whole atlas")
  expect tab.address() == "/" and tab.has_text(css(".note"), "Drag on any chart")
}

test "the guide opens and closes" {
  tab = open_tab("/")
  tab.click("Guide")
  expect tab.has_text(role(:dialog), "within 0.0005 of the peak")
  expect tab.has_text(
    role(:dialog),
    "Close-up draws every path that comes inside 10 M at one scale",
  )
  tab.press("escape")
  expect tab.count(role(:dialog)) == 0
}
