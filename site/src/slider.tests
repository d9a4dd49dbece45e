// A finger on the planner's sliders.
import test_tabs { BrowserTab, css, wait }
import ./player { kinds, open_phone }
import ./rules/links
import ./rules/plans { Piece, Plan }
import ./rules/sample_games { idle_until, umbrella_after }

with test_tabs

const goblets = [Piece.wild] + List.filled(3, Piece.own([200, 60, 60, 160, 260]))
const waist = "Half-width of piece 2 at 190 cm"

// My Skyline has had a day at 75%, and the planner has its row at 60%.
fn open_link() -> BrowserTab {
  tab = open_phone(390, 760, idle_until(:planned(Plan { row: goblets, mark: 75 }), 2))
  tab.visit("/#{links.fragment_of(Plan { row: goblets, mark: 60 })}")
  tab
}

// A point of a control, measured from the planner's corner, which doesn't scroll.
fn near_right_end(tab: BrowserTab, control: Str) -> (F64, F64) {
  (box, planner) = (tab.bounding_box(control), tab.bounding_box(css(".planner")))
  (box.x + box.width - 16.0 - planner.x, box.y + box.height / 2.0 - planner.y)
}

fn swipe(tab: BrowserTab, slider: Str, down: F64) {
  (x, y) = near_right_end(tab, slider)
  tab.finger_down(css(".planner"), x, y)
  tab.finger_move(css(".planner"), x, y + down)
  tab.finger_up()
}

test "a swipe from a half-width's slider scrolls the pieces, and only a tap sets it" {
  set_time_limit(120s)
  tab = open_link()
  top = tab.bounding_box(waist).y
  swipe(tab, waist, -150.0)
  expect tab.bounding_box(waist).y < top - 100.0
  expect tab.value(waist) == "60" and tab.is_visible("Keep my trees")

  tab.scroll_by(css(".editor"), 0.0, -2000.0)
  swipe(tab, waist, 150.0)
  expect tab.value(waist) == "60" and tab.is_visible("Keep my trees")

  box = tab.bounding_box(waist)
  tab.finger_down(waist, box.width - 2.0, box.height / 2.0)
  tab.finger_up()
  expect tab.value(waist) == "300" and not tab.is_visible("Keep my trees")
}

// The kinds, and what each slider's label says and its thumb shows.
fn plan_shown(tab: BrowserTab) -> (List<Text>, List<Text>, List<Text>) {
  (kinds(tab), tab.texts(css(".planner label b")), [waist, "Mark"].map(name => tab.value(name)))
}

test "no swipe up or down changes the plan even for a moment, from anything but a handle" {
  set_time_limit(120s)
  tab = open_link()
  (right, down, rest) =
    each((0.0, -100.0, 0s), (0.0, 20.0, 0s), (-25.0, -60.0, 0s), (5.0, 60.0, 1s))
  before = plan_shown(tab)
  for start in [
    waist,
    "Mark",
    "Half-width of piece 2 at 520 cm",
    "Kind of piece 2",
    "Remove piece 2",
    css(".planner li:nth-child(2) small"),
    css("#sketch"),
    "Keep my trees",
  ] {
    tab.scroll_by(css(".editor"), 0.0, -2000.0)
    (x, y) = near_right_end(tab, start)
    tab.finger_down(css(".planner"), x, y)
    wait(rest)
    expect plan_shown(tab) == before
    tab.finger_move(css(".planner"), x + right, y + down)
    tab.finger_up()
    expect plan_shown(tab) == before and tab.is_visible("Keep my trees")
  }
}

test "after a swipe, each slider is still set by a tap, a sideways drag, a mouse and its keys" {
  set_time_limit(120s)
  tab = open_link()
  (slider, label, values) = each((waist, 1, ["0", "20", "300"]), ("Mark", 15, ["50", "55", "100"]))
  box = tab.bounding_box(slider)
  for way in ["drag", "keys", "tap", "drag", "mouse"] {
    swipe(tab, slider, 40.0)
    match way {
      "drag" => {
        (x, y) = near_right_end(tab, slider)
        tab.finger_down(css(".planner"), x, y)
        tab.finger_move(css(".planner"), x - box.width, y + 10.0)

        // The plan follows the finger, and doesn't wait for it to lift.
        expect tab.texts(css(".planner label b"))[label].starts_with(values[0])
        tab.finger_up()
      }
      "keys" => tab.press_in(slider, "right")
      "tap" => {
        tab.finger_down(slider, box.width - 2.0, box.height / 2.0)
        tab.finger_up()
      }
      else => {
        tab.point_at(slider, box.width / 2.0, box.height / 2.0)
        tab.pointer_down()
        tab.point_at(slider, box.width - 2.0, box.height / 2.0)
        tab.pointer_up()
      }
    }

    expected = values[if way == "drag" { 0 } else if way == "keys" { 1 } else { 2 }]
    expect tab.value(slider) == expected
    expect tab.texts(css(".planner label b"))[label].replace("%", "") == expected
  }
}

test "a drag that the browser cancels puts the mark back" {
  set_time_limit(120s)
  tab = open_phone(390, 760, umbrella_after(0, 100))
  tab.click("Plan")
  (x, y) = near_right_end(tab, "Mark")
  tab.finger_down(css(".planner"), x, y)
  tab.finger_move(css(".planner"), x + 16.0 - tab.bounding_box("Mark").width, y)
  expect tab.is_visible("Mark to reach: 50%") and tab.is_visible("Keep my trees")
  tab.cancel_touch()
  expect tab.is_visible("Mark to reach: 100%") and tab.value("Mark") == "100"
  expect not tab.is_visible("Keep my trees")
}
