import test_tabs { becomes_true, css, open_tab }
import ./page { corners, number, outline, reach_of }

with test_tabs

test "the gallery has a flower of each shape, and paths of each class" {
  tab = open_tab("/")
  expect tab.texts(css("#flowers b"))[..3]
    == ["1 petal, 2 turns", "2 petals, 3 turns", "2 petals, 5 turns"]
  expect tab.count(css("#flowers .tile")) == 12
  expect ["orbiting", "escaping", "falling"].all(name => tab.count(css("#others .{name}")) == 4)
  tab.click("Show all 18 shapes")
  expect tab.count(css("#flowers .tile")) == 18
}

test "the gallery follows the selection, and says when there's nothing in it" {
  tab = open_tab("/")
  tab.click("Orbiting")
  tab.click("Escaping")
  expect tab.texts(css(".tile b")) == List.filled(12, "Falling in")
  tab.click("Only borderline")
  expect tab.count(css(".tile .edge")) == 12
  tab.click("Only flowers")
  expect tab.count(css(".tile")) == 0 and tab.has_text(css(".empty"), "No particle fits")
}

test "a tile draws its own orbit, between its turning points" {
  tab = open_tab("/")
  tab.type("Least energy", "31")
  tab.type("Greatest energy", "32")
  tab.type("Least angular momentum", "43")
  tab.type("Greatest angular momentum", "44")
  expect tab.texts(css(".tile")) == ["3 petals, 5 turns E 0.9688 · L 3.8375"]

  // This orbit turns at 6.064 M and 23.067 M. The picture's rim is at 1000.
  expect number(tab, ".tile circle", "r").is_near(86.7, 0.1)
  for innermost in [262.9, 512.7] {
    distances = corners(outline(tab, ".tile path")).map(((x, y)) => x.hypot(y))
    expect distances.all(distance => innermost - 0.1 <= distance <= 1000.0)
    expect distances.any(distance => distance < innermost + 0.1)
    expect distances.count(distance => distance > 999.99) == 3
    tab.click("Square-root radius")
  }
}

test "every path on both shelves is under the brushes" {
  tab = open_tab("/?energy=0.984_1.008&momentum=3.8_4.2")
  expect tab.count(css("#flowers .tile")) > 0 and tab.count(css("#others .tile")) == 12
  for start in tab.texts(css(".tile small")) {
    [energy, momentum] =
      start.words().list().filter_map(word => word.to_float()) else panic("a tile has both")
    expect 0.984 <= energy <= 1.008 and 3.8 <= momentum <= 4.2
  }
}

test "a tile draws its own orbit, and not the chosen one" {
  // This orbit turns at 6.627 M and 32.403 M.
  tab = open_tab("/?energy=0.976_0.976&momentum=4_4")
  (nearest, farthest) = reach_of(outline(tab, ".tile path"))
  expect nearest.is_near(1000.0 * 6.627 / 32.403, 0.1) and 999.9 < farthest <= 1000.0
}

test "no Borderline tag is over a path" {
  tab = open_tab("/?borderline=true")
  tab.resize(each(360, 1280), 800)
  (tags, pictures) = (tab.bounding_boxes(css(".tile .edge")), tab.bounding_boxes(css(".tile svg")))
  expect tags.size >= 12 and tags.size == pictures.size
  expect not tags.any(tag => pictures.any(picture => tag.overlaps(picture)))
}

test "Show all lasts through a look at the table, and through an empty selection" {
  set_time_limit(120s)
  tab = open_tab("/")
  tab.click("Show all 18 shapes")
  for name in ["Table", "Paths"] { tab.click(name) }
  expect tab.count(css("#flowers .tile")) == 18
  for _ in 0..2 {
    for class in ["Orbiting", "Escaping", "Falling in"] { tab.click(class) }
  }

  expect tab.count(css("#flowers .tile")) == 18
}

test "on a phone, the shapes fold up again, and a path brings its particle's panel into view" {
  set_time_limit(120s)
  tab = open_tab("/")
  tab.resize(390, 800)
  for name in ["Show all 18 shapes", "Show fewer shapes"] { tab.click(name) }
  expect tab.count(css("#flowers .tile")) == 12

  // The panel is above the window until the path is pressed.
  last = css("#others .tile:last-child")
  tab.hover(last)
  before = tab.bounding_box(css("#inspector"))
  expect before.y + before.height < 0.0
  tab.click(last)
  expect tab.address() == "/?e=1.024&l=3.3"
  expect becomes_true(2s, () => {
    panel = tab.bounding_box(css("#inspector"))
    panel.y >= -1.0 and panel.y + panel.height <= 801.0
  })
}
