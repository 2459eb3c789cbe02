import test_tabs { BoundingBox, css, open_tab }
import ./page {
  cell_middle, corners, drag_on_map, enter, outline, place_in, point_at_cell, share_of_map,
}

with test_tabs

test "the particle under the mouse is previewed, out of the mouse's way" {
  tab = open_tab("/")
  point_at_cell(tab, 32, 26)
  expect tab.texts(css(".preview")) == ["4 petals, 11 turns E 0.9648 · L 3.7 Borderline"]
  point_at_cell(tab, 110, 50)
  expect tab.bounding_box(css(".preview")).x < tab.bounding_box(css("#map")).x + 20.0

  // No particle can start in this corner.
  point_at_cell(tab, 110, 5)
  expect tab.count(css(".preview")) == 0
  point_at_cell(tab, 32, 26)
  tab.hover("Guide")
  expect tab.count(css(".preview")) == 0
}

test "the ring and the axes' labels are where their values are on the map" {
  tab = open_tab("/?e=1&l=4")
  map = tab.bounding_box(css("#map"))
  (x, y) = place_in(map, share_of_map(cell_middle(56, 70)))
  ring = tab.bounding_box(css(".map .chosen"))
  across = tab.bounding_box(css(".map .ticks.across span", text: "4"))
  up = tab.bounding_box(css(".map .ticks.up span", text: "1"))
  for box in [ring, across] { expect (box.x + box.width / 2.0).is_near(x, 1.0) }
  for box in [ring, up] { expect (box.y + box.height / 2.0).is_near(y, 1.0) }
}

test "only the selected particles are marked" {
  tab = open_tab("/?energy=0.984_1.008&momentum=3.8_4.2")
  (flowers, borderline) =
    (corners(outline(tab, "#map .flower")), corners(outline(tab, "#map .borderline")))
  expect flowers.size == 41 and borderline.size == 34
  expect (flowers + borderline).all(((x, y)) => 40.0 < x < 73.0 and 20.0 < y < 51.0)
}

test "an arrow key steps from the cell that the ring is in" {
  // This particle is between cells, and nearest to the one at E = 0.9696 and L = 3.85.
  tab = open_tab("/?e=0.9695&l=3.849")
  tab.press_in(css(".plot"), "right")
  expect tab.address() == "/?e=0.9696&l=3.8625"
}

test "an arrow key steps from the ring's cell when the tenth decimal decides which that is" {
  // Halfway between two rows is E = 0.9692.
  (energy, query) = each(("0.9691999999", "l=3.85"), ("0.9692", "e=0.9696&l=3.85"))
  tab = open_tab("/?e={energy}")
  tab.press_in(css(".plot"), "right")
  expect tab.address() == "/?{query}"
}

test "an arrow key brings a particle that's off the map onto it, and none takes it off again" {
  tab = open_tab("/?e=1.2&l=7")
  for key in ["left", "up", "right"] {
    tab.press_in(css(".plot"), key)
    expect tab.address() == "/?e=1.024&l=4.8" and tab.texts(css("#inspector h2")) == ["Escaping"]
  }
}

test "the browser's key for Back doesn't choose another particle" {
  tab = open_tab("/")
  tab.press_in(css(".plot"), "alt+left")
  expect tab.value("Chosen angular momentum") == "3.8375"
}

test "each arrow key moves one cell, and none does as part of a shortcut" {
  (key, query) =
    each(("up", "e=0.9696"), ("down", "e=0.968"), ("left", "l=3.825"), ("right", "l=3.85"))
  tab = open_tab("/")
  for held in ["alt", "ctrl", "meta", "shift"] {
    tab.press_in(css(".plot"), "{held}+{key}")
    expect tab.address() == "/"
  }

  tab.press(key)
  expect tab.address() == "/?{query}"
}

test "the map has the chosen flower's family, wherever the launch is" {
  tab = open_tab("/")
  expect tab.texts(css(".legend .own-line")) == ["3 petals, 5 turns closes exactly"]

  // It runs from L 3.713 and E 0.954, through L 3.9 and E 0.97652, to L 4.083 and E 1.
  line = outline(tab, "#map .family")
  points = corners(line)
  expect points.first() == (33.54, 88.03) and points.last() == (63.13, 30.5)
  expect points.any(((x, y)) => (x - 48.5).hypot(y - 59.85) < 0.4)
  tab.type("Launch radius", "20")
  tab.click("Orbiting")
  expect outline(tab, "#map .family") == line

  // Its rows now start at E = 0.904, and are twice as far apart.
  tab.click("Zoom the map out")
  expect corners(outline(tab, "#map .family")).last()?.1 == 40.5
}

test "the family and its name go, without moving the map, unless one of the 36 shapes is chosen" {
  // The first falls, the second is no flower, the third has 1 petal and 5 turns, and the last can't
  // start.
  (energy, title) = each(
    ("0.99", "Falling in"),
    ("0.977", "Orbiting"),
    ("0.9877458701", "1 petal, 5 turns"),
    ("0.9", "No such particle"),
  )
  tab = open_tab("/?e=0.97652&l=3.9")
  tab.resize(360, 800)
  before = tab.bounding_box(css(".map")).height
  expect tab.count(css(".map .family")) == 2
  enter(tab, "Chosen energy", energy)
  expect tab.texts(css("#inspector h2")) == [title]
  expect tab.count(css(".map .family")) == 0 and not tab.has_text(css(".legend"), "petal")
  expect tab.bounding_box(css(".map")).height == before
}

test "a click or a drag can begin on the family's line" {
  // The line goes through both of the cells that are pressed.
  tab = open_tab("/")
  point_at_cell(tab, 48, 41)
  tab.pointer_down()
  tab.pointer_up()
  expect tab.address() == "/?e=0.9768&l=3.9"
  tab.back()
  drag_on_map(tab, (43, 31), (43, 50))
  expect tab.address() == "/?energy=0.9688_0.984&momentum=3.8375_3.8375"
}

test "a class's name keeps off the ring and the family's line, and is under the flowers" {
  // The first two are where a name would be, and the last has its family beside one.
  tab = open_tab("/?{each("e=0.996&l=3.6375", "e=0.9944&l=4.5375", "e=0.9944438671&l=4.4")}")
  tab.resize(each(360, 1280), 800)
  (map, names) = (tab.bounding_box(css("#map")), tab.bounding_boxes(css(".class-name")))
  expect names.size == 3
  expect not names.any(name => name.overlaps(tab.bounding_box(css(".map .chosen"))))
  for corner in corners(outline(tab, "#map .casing")) {
    (left, top) = place_in(map, share_of_map(corner))
    expect not names.any(name => name.overlaps(BoundingBox {
      x: left,
      y: top,
      width: 0.1,
      height: 0.1,
    }))
  }

  // What comes later in the frame is drawn on top.
  expect tab.count(css("#cells ~ .class-name")) == 3 and tab.count(css("#map ~ .class-name")) == 0
}
