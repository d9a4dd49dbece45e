import test_tabs { BrowserTab, TestColor, becomes_true, css, open_tab, wait }

with test_tabs

// The color at a place in the first grove, in the rules' centimeters.
fn color_in_grove(tab: BrowserTab, x: Int, y: Int) -> TestColor {
  scale = tab.bounding_box(css(".stage canvas")).width / 2400.0
  tab.color_at(css(".stage canvas"), F64(x) * scale, (848.0 - F64(y)) * scale)
}

fn is_leaf(color: TestColor) -> Bool { color.g > color.r and color.g > color.b + 25 }

test "the three trees are painted where they stand, with sky between them" {
  tab = open_tab("/")
  wait(100ms)
  expect [430, 815, 1200, 1585, 1970].map(x => is_leaf(color_in_grove(tab, x, 470)))
    == [true, false, true, false, true]
}

fn place_of(tab: BrowserTab, lure: Str) -> Int {
  tab.attribute(lure, "aria-valuenow")?.to_int() else panic("{lure} has no place")
}

// Points at the ground, at a place in the first grove.
fn point_at_ground(tab: BrowserTab, x: Int) {
  stage = tab.bounding_box(css(".stage"))
  tab.point_at(css(".stage"), F64(x) / 2400.0 * stage.width, stage.height * 0.9)
}

test "a lure follows a drag, stops at the grove's edge, and stays where it's dropped" {
  tab = open_tab("/")
  point_at_ground(tab, 640)
  tab.pointer_down()
  point_at_ground(tab, 1010)
  expect (place_of(tab, "Water") - 1000).abs() <= 2
  point_at_ground(tab, 5)
  tab.pointer_up()
  point_at_ground(tab, 130)
  point_at_ground(tab, 900)
  expect place_of(tab, "Water") == 120 and place_of(tab, "Salt") == 1800
}

test "the arrow keys move a lure, and the trough is painted there" {
  tab = open_tab("/")
  tab.press_in("Water", "shift+right")
  tab.press_in("Water", "left")
  expect place_of(tab, "Water") == 810
  wait(100ms)
  water = color_in_grove(tab, 810 + 40, 10)
  expect water.b > water.r + 100
}

test "a day waits to be started, can be paused, and ends at the next dawn" {
  tab = open_tab("/")
  tab.set_frame_rate(4)
  wait(10s)
  tab.click("Start day 1")
  tab.click("Pause")
  wait(30s)
  tab.click("Resume")
  tab.click("Fast")
  expect becomes_true(10s, () => tab.is_visible("Start day 2"))
  expect tab.texts(css(".tag")) == ["Juma & Toto", "Amara"]
}

test "a giraffe's reach is shaded on the side of its lure that faces the tree" {
  tab = open_tab("/")
  wait(500ms)

  // Juma's salt is at 1800, left of a trunk at 1970. He reaches 585 high and 330 past the salt.
  places = [(1760, 540), (2100, 340), (1690, 540), (2160, 340), (1790, 330), (1900, 610)]
  shaded = places.map(((x, y)) => color_in_grove(tab, x, y))
  tab.click("Guides")
  wait(500ms)
  plain = places.map(((x, y)) => color_in_grove(tab, x, y))
  expect List.filled_by(6, i => (shaded[i].b - plain[i].b).abs() > 8)
    == [true, true, false, false, false, false]
}
