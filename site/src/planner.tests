import test_tabs { BrowserTab, TestColor, css, wait }
import ./player { enter_row, is_leaf, kinds, open_game, open_saved, place_of, stored_save }
import ./rules/game { Game }
import ./rules/plans { Piece, first_plan }
import ./rules/sample_games { idle_until, played_to_win }

with test_tabs

const first_kinds: List<Text> = ["umbrella", "wild", "arch", "wild", "hourglass"]

fn open_planner() -> BrowserTab {
  tab = open_game()
  expect not tab.is_visible("Plan")
  tab.click("My Skyline")
  tab.click("Plan")
  tab
}

fn shapes(tab: BrowserTab) -> List<Text> { tab.texts(css(".plot h2")) }

fn is_first_plan_at(tab: BrowserTab, day: Int) -> Bool {
  tab.is_visible("Start day {day}") and shapes(tab) == ["Umbrella", "Arch", "Hourglass"]
}

test "a planted row has its own width and lures, and Replant keeps it" {
  set_time_limit(120s)
  tab = open_planner()
  expect kinds(tab) == first_kinds and tab.value("Mark") == "75"
  enter_row(tab, List.filled(5, Piece.umbrella) + [Piece.wild])
  tab.click("Plant")
  expect tab.count(css("dialog")) == 0 and place_of(tab, "Water") == 4220
  tab.press_in("Water", "end")
  expect place_of(tab, "Water") == 4320 and place_of(tab, "Salt") == 3850
  tab.click("Replant")
  expect place_of(tab, "Water") == 4220 and shapes(tab) == List.filled(5, "Umbrella")
}

test "a plan that isn't allowed can't be planted, and the planner says why" {
  set_time_limit(120s)
  tab = open_planner()
  (row, reason) = each<(List<Piece>, Text)>(
    ([], "There's no wild tree. Add one to feed the herd."),
    ([:arch], "There's no wild tree. Add one to feed the herd."),
    ([:wild, :wild], "There's no shape. Add one to sculpt."),
    ([:arch, :arch, :arch, :wild], "That's 7 trees, and there's room for 6. An arch is two."),
    ([:wild, :own([240; 5])], "Piece 2 has nothing to clear. Make it narrower."),
  )
  enter_row(tab, row)
  expect tab.texts(css(".refusal")) == [reason]
    and tab.is_disabled("Plant")
    and tab.is_disabled("Share")
  enter_row(tab, [:arch, :arch, :wild, :umbrella])
  expect not tab.is_visible(reason) and tab.is_enabled("Share")
  tab.click("Plant")
  expect tab.attribute("Water", "aria-valuemax") == "3840"
}

test "the longest row that the planner can be given is still shown" {
  set_time_limit(120s)
  tab = open_planner()
  enter_row(tab, List.filled(7, Piece.wild))
  expect tab.is_disabled("Add arch")
  for number in 1..=7 { tab.type("Kind of piece {number}", "Arch") }
  expect tab.has_text(css(".refusal"), "14 trees") and tab.count(css(".to-clear")) == 7
}

test "the planner and then the cards count each own shape's twigs" {
  set_time_limit(120s)
  tab = open_planner()
  enter_row(tab, [:own([40; 5]), :wild, :own([180; 5]), :own([0, 0, 0, 300, 300])])
  expect tab.texts(css(".to-clear")) == [66, 8, 44].map(twigs => "{twigs} twigs to clear")
  tab.click("Plant")
  expect tab.texts(css(".work")) == [66, 8, 44].map(twigs => "{twigs} twigs to clear, 0 gaps")
  expect tab.texts(css(".likeness")) == List.filled(3, "0/75%")
}

// The first piece's half-widths from the ground up, and its twigs to clear.
fn first_own_shape(tab: BrowserTab) -> (List<Text>, Text) {
  widths = [80, 190, 300, 410, 520].map(height => tab.value("Half-width of piece 1 at {height} cm"))
  (widths, tab.texts(css(".to-clear"))[0])
}

test "an own shape keeps its widths while it's tried as another kind, but not after Cancel" {
  set_time_limit(120s)
  goblet: (List<Text>, Text) = (["200", "60", "60", "160", "260"], "28 twigs to clear")
  narrowed: (List<Text>, Text) = (["40", "60", "60", "160", "260"], "35 twigs to clear")
  tab = open_planner()
  tab.type("Kind of piece 1", "Own shape")
  expect first_own_shape(tab) == goblet
  tab.type("Half-width of piece 1 at 80 cm", "40")
  expect first_own_shape(tab) == narrowed

  tab.type("Kind of piece 1", "Umbrella")
  expect tab.texts(css(".to-clear"))[0] == "82 twigs to clear"
  tab.type("Kind of piece 1", "Own shape")
  expect first_own_shape(tab) == narrowed

  for button in ["Cancel", "Plan"] { tab.click(button) }
  tab.type("Kind of piece 1", "Own shape")
  expect first_own_shape(tab) == goblet
}

test "Plan pauses the day, and Cancel changes nothing" {
  set_time_limit(120s)
  tab = open_saved(idle_until(:planned(first_plan), 2))
  tab.click("Start day 2")
  wait(2s)
  tab.click("Plan")
  (save, meals) = (stored_save(tab), tab.texts(css(".count")))
  enter_row(tab, [])
  for key in ["p", "u"] { tab.press(key) }
  wait(3s)
  if each(true, false) { tab.click("Cancel") } else { tab.press("escape") }
  expect tab.is_visible("Resume") and tab.texts(css(".count")) == meals
  expect stored_save(tab) == save
  tab.click("Plan")
  expect kinds(tab) == first_kinds
}

test "planting the same plan keeps the game, and Undo takes back another, in both tabs" {
  set_time_limit(120s)
  tab = open_saved(idle_until(:planned(first_plan), 3))
  other = open_game()
  tab.click("Plan")
  tab.click("Plant")
  expect is_first_plan_at(tab, 3) and tab.is_disabled("Undo")

  tab.click("Start day 3")
  wait(4s)
  tab.click("Plan")
  enter_row(tab, [:wild, :umbrella])
  tab.click("Plant")
  for each_tab in [tab, other] {
    expect each_tab.is_visible("Start day 1") and shapes(each_tab) == ["Umbrella"]
    expect (place_of(each_tab, "Water"), place_of(each_tab, "Salt")) == (1040, 670)
  }

  tab.click("Undo")
  expect is_first_plan_at(tab, 3) and is_first_plan_at(other, 3) and tab.is_disabled("Undo")
  tab.reload()
  expect is_first_plan_at(tab, 3)
}

test "of two tabs that are planning at once, the later planting can be undone to the earlier" {
  set_time_limit(120s)
  (tab, other) = (open_planner(), open_game())
  other.click("Plan")
  enter_row(tab, [:wild, :arch])
  enter_row(other, [:wild, :umbrella])
  other.click("Plant")
  expect kinds(tab) == ["wild", "arch"]
  tab.click("Plant")
  expect shapes(tab) == ["Arch"] and shapes(other) == ["Arch"]
  tab.click("Undo")
  expect shapes(tab) == ["Umbrella"] and shapes(other) == ["Umbrella"]
}

test "a record belongs to the plan that earned it, and comes back with that plan" {
  set_time_limit(120s)
  tab = open_saved(played_to_win(Game(:planned(first_plan))))
  expect tab.is_visible("My Skyline, sculpted in 17 days")
  expect tab.texts(css(".record")) == ["17 days"] and tab.has_text("My Skyline", "17 days")
  tab.click("Plan")
  expect tab.is_visible("This plan's record is 17 days.")
  tab.type("Mark", "80")
  expect tab.is_visible("This plan has no record.") and tab.count(css(".record")) == 1
  tab.click("Plant")
  expect is_first_plan_at(tab, 1) and tab.count(css(".record")) == 0
  expect tab.texts(css(".likeness"))[0] == "0/80%"

  tab.reload()
  tab.click("Plan")
  tab.type("Mark", "75")
  expect tab.is_visible("This plan's record is 17 days.")
  tab.click("Plant")
  expect is_first_plan_at(tab, 1) and tab.texts(css(".record")) == ["17 days"]
}

test "pieces are added, changed, moved and removed by the keys alone" {
  set_time_limit(120s)
  tab = open_planner()
  tab.press_in("Remove piece 3", "enter")
  tab.press_in("Add own shape", "enter")
  expect tab.is_focused("Kind of piece 5")
  tab.press_in("Half-width of piece 5 at 80 cm", "left")
  tab.focus(css(".planner li:last-child .sortable-handle"))
  for key in ["space", "up", "escape", "space", "up", "up", "space"] { tab.press(key) }
  tab.press_in("Kind of piece 1", "down")
  expect kinds(tab) == ["hourglass", "wild", "own", "wild", "hourglass"]
  expect tab.value("Half-width of piece 3 at 80 cm") == "180"
  tab.press_in("Plant", "enter")
  expect shapes(tab) == ["Hourglass", "Own shape", "Hourglass"]
}

test "on a phone the planner fits, and a finger moves a piece" {
  set_time_limit(120s)
  tab = open_planner()
  tab.resize(each(320, 390), 700)
  enter_row(tab, [:wild, :umbrella, :own([40; 5]), :own([60; 5]), :own([80; 5]), :wild])
  for box in [".planner", ".editor"] { expect not tab.overflows_horizontally(css(box)) }
  plant = tab.bounding_box("Plant")
  expect plant.y + plant.height <= 700.0

  // Adding the last piece scrolled to it.
  tab.scroll_by(css(".editor"), 0.0, -2000.0)
  tab.tap(css(".planner li:nth-child(2) .sortable-handle"))
  tab.tap(css(".planner li:first-child .sortable-handle"))
  expect kinds(tab) == ["umbrella", "wild", "own", "own", "own", "wild"]

  wait(1s)
  tab.finger_down("Move Umbrella", 16.0, 16.0)
  for down in [30.0, 50.0, 70.0] {
    wait(500ms)
    tab.finger_move(css(".editor"), 24.0, down + 20.0)
  }

  wait(500ms)
  tab.finger_up()
  expect kinds(tab) == ["wild", "umbrella", "own", "own", "own", "wild"]
}

// The color at a place in the planner's picture of a row that's 2400 wide.
fn sketched(tab: BrowserTab, x: Int, y: Int) -> TestColor {
  box = tab.bounding_box(css("#sketch"))
  ground = box.height - 24.0
  scale = min(box.width / 2400.0, ground / 810.0)
  tab.color_at(css("#sketch"), box.width / 2.0 + F64(x - 1200) * scale, ground - F64(y) * scale)
}

fn has_outline_at(tab: BrowserTab, x: Int) -> Bool {
  List
    .filled_by(20, i => sketched(tab, x, 200 + 4 * i))
    .any(color => color.b > 150 and color.r > 180)
}

test "the picture follows each edit of the trees and their outlines" {
  set_time_limit(120s)
  tab = open_planner()
  enter_row(tab, [:wild, :own([40; 5])])
  expect [480, 840, 1200, 1560].map(x => is_leaf(sketched(tab, x, 430)))
    == [false, true, false, true]
  expect has_outline_at(tab, 1560 + 40) and not has_outline_at(tab, 1560 + 160)

  for height in [190, 300] { tab.type("Half-width of piece 2 at {height} cm", "160") }
  expect has_outline_at(tab, 1560 + 160) and not has_outline_at(tab, 1560 + 40)

  tab.click("Add wild tree")
  expect [480, 840, 1200, 1560].map(x => is_leaf(sketched(tab, x, 430)))
    == [true, false, true, false]
}

test "clicking about at random in the planner breaks nothing" {
  set_time_limit(120s)
  tab = open_planner()
  tab.run_random_steps(40)
  expect tab.count(css(".giraffe")) == 3
}
