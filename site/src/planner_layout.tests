// What the planner keeps in view, in windows of every shape.
import test_tabs { BoundingBox, BrowserTab, css }
import ./player { open_game, open_phone }
import ./rules/plans { first_plan }
import ./rules/sample_games { idle_until }

with test_tabs

const sideways = [(640, 300), (568, 320), (740, 280), (844, 340)]

fn open_planner_by_touch(width: Int, height: Int) -> BrowserTab {
  tab = open_phone(width, height, idle_until(:planned(first_plan), 2))
  tab.click("Plan")
  tab
}

fn is_inside(inner: BoundingBox, outer: BoundingBox) -> Bool {
  outer.x <= inner.x
    and inner.x + inner.width <= outer.x + outer.width
    and outer.y <= inner.y
    and inner.y + inner.height <= outer.y + outer.height
}

// The second piece fits in the part that scrolls, and that, the mark and the buttons are in view.
fn expect_room(tab: BrowserTab, also: [Text] = []) {
  planner = tab.bounding_box(css(".planner"))
  expect is_inside(planner, tab.bounding_box(css("html")))
  piece = tab.bounding_box(css(".planner li:nth-child(2)"))
  expect tab.bounding_box(css(".editor")).height >= piece.height

  parts = [css(".editor"), css(".mark label"), "Cancel", "Share", "Plant"] + also
  boxes = parts.map(part => tab.bounding_box(part))
  for place, box in boxes {
    expect is_inside(box, planner) and not boxes[..place].any(other => other.overlaps(box))
  }
}

test "a phone held sideways has room for a piece at each step, and for the link after Share" {
  set_time_limit(120s)
  (width, height) = each(sideways)
  tab = open_planner_by_touch(width, height)
  expect_room(tab)
  tab.type("Kind of piece 1", "Own shape")
  expect_room(tab, also: [css(".replacing")])
  tab.type("Half-width of piece 1 at 520 cm", "200")
  expect_room(tab, also: [css(".replacing")])
  tab.click("Share")
  expect_room(tab, also: [css(".replacing"), "Link to this plan"])
  for button in ["Remove piece 5", "Add hourglass"] {
    tab.click(button)
    expect_room(tab, also: [css(".replacing")])
  }
}

test "upright and on a desktop, the picture stays in view while the pieces scroll" {
  set_time_limit(120s)
  (width, height) = each((390, 760), (1440, 800))
  tab = open_planner_by_touch(width, height)
  for piece in 1..=3 { tab.type("Kind of piece {piece}", "Own shape") }
  tab.scroll_by(css(".editor"), 0.0, -2000.0)
  (picture, top) = (tab.bounding_box(css("#sketch")), tab.bounding_box("Kind of piece 1").y)
  tab.scroll_by(css(".editor"), 0.0, 2000.0)
  expect tab.bounding_box("Kind of piece 1").y < top and tab.bounding_box(css("#sketch")) == picture
  expect picture.height >= 110.0
  expect_room(tab, also: [css("#sketch")])
}

test "at its fullest, the planner has room for a piece in windows of every shape" {
  set_time_limit(120s)
  tab = open_planner_by_touch(1440, 800)
  is_refused = each(true, false)
  if is_refused { tab.click("Add arch") } else { tab.type("Mark", "100") }
  if not is_refused { tab.click("Share") }
  shown: List<Text> = if is_refused {
    [css(".refusal")]
  } else {
    [css(".replacing"), "Keep my trees", "Link to this plan"]
  }

  for width in [320, 390, 539, 540, 568, 640, 740, 844, 1440] {
    for height in [280, 320, 400, 480, 520, 521, 600] {
      // No phone is both this narrow and this short.
      if width < 540 and height < 480 { continue }
      tab.resize(width, height)
      expect_room(tab, also: shown)
      expect not tab.overflows_horizontally(css(".planner, .editor, .mark label"))
    }
  }
}

test "sideways, every slider and Add button can be scrolled wholly into view" {
  set_time_limit(120s)
  (width, height) = each(sideways)
  tab = open_planner_by_touch(width, height)
  for piece in [1, 5] { tab.type("Kind of piece {piece}", "Own shape") }
  tab.click("Share")
  tab.scroll_by(css(".editor"), 0.0, -2000.0)
  editor = tab.bounding_box(css(".editor"))
  var reached = Set<Int>()
  for _ in 0..25 {
    for place, box in tab.bounding_boxes(css(".half-widths label, .additions button")) {
      if is_inside(box, editor) { reached.add(place) }
    }

    tab.scroll_by(css(".editor"), 0.0, 40.0)
  }

  expect reached.size == 2 * 5 + 5
}

fn expect_in_planner(tab: BrowserTab, controls: [Text]) {
  planner = tab.bounding_box(css(".planner"))
  for control in controls { expect is_inside(tab.bounding_box(control), planner) }
}

test "the longest plan's mark is in view with the buttons, and stays still as it's changed" {
  set_time_limit(120s)
  (width, height) = each((1440, 800), (390, 760), (320, 568))
  tab = open_game()
  tab.resize(width, height)
  link = "/#plan={"own.40.40.40.40.40-".repeat(5)}wild-100"
  tab.visit(link)
  planner = tab.bounding_box(css(".planner"))
  expect planner.y >= 0.0 and planner.y + planner.height <= F64(height)
  expect_in_planner(tab, ["Mark", "Cancel", "Share", "Plant"])
  expect tab.is_visible("Mark to reach: 100%")
    and not tab.overflows_horizontally(css(".mark label"))

  tab.click("Plant")
  tab.visit(link)
  tab.click("Share")
  slider = tab.bounding_box("Mark")
  tab.type("Mark", "95")
  expect tab.bounding_box("Mark") == slider and not tab.overflows_horizontally("Keep my trees")
  expect_in_planner(tab, ["Mark", "Keep my trees", "Cancel", "Share", "Plant"])
}
