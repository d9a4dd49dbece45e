// A finger on the planner's sliders.
import test_tabs { BrowserTab, css, wait }
import ./player { open_phone }
import ./rules/old_saves { idle_until }
import ./rules/links
import ./rules/plans { Piece, Plan }

with test_tabs

const goblets = [Piece.wild] + List.filled(3, Piece.own([200, 60, 60, 160, 260]))
const waist = "Half-width of piece 2 at 190 cm"

// My Skyline has had a day at 75%, and the planner has its row at 60%.
fn open_link() -> BrowserTab {
  tab = open_phone(390, 760, idle_until(:planned(Plan { row: goblets, mark: 75 }), 2))
  tab.visit("/#{links.fragment_of(Plan { row: goblets, mark: 60 })}")
  tab
}

// Slides a finger from near a slider's right end.
fn swipe(tab: BrowserTab, slider: Str, right: F64, down: F64) {
  box = tab.bounding_box(slider)
  planner = tab.bounding_box(css(".planner"))
  (x, y) = (box.x + box.width - 16.0 - planner.x, box.y + box.height / 2.0 - planner.y)
  tab.finger_down(css(".planner"), x, y)
  tab.finger_move(css(".planner"), x + right, y + down)
  tab.finger_up()
}

test "a swipe from a half-width's slider scrolls the pieces, and only a tap sets it" {
  set_time_limit(120s)
  tab = open_link()
  top = tab.bounding_box(waist).y
  swipe(tab, waist, 0.0, -150.0)
  expect tab.bounding_box(waist).y < top - 100.0
  expect tab.value(waist) == "60" and tab.is_visible("Keep my trees")

  tab.scroll_by(css(".editor"), 0.0, -2000.0)
  swipe(tab, waist, 0.0, 150.0)
  expect tab.value(waist) == "60" and tab.is_visible("Keep my trees")

  box = tab.bounding_box(waist)
  tab.finger_down(waist, box.width - 2.0, box.height / 2.0)
  tab.finger_up()
  expect tab.value(waist) == "300" and not tab.is_visible("Keep my trees")
}
