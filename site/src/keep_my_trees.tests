// Changing the mark with Keep my trees.
import test_tabs { BrowserTab, becomes_true, css, wait }
import ./player { enter_row, kinds, move, open_game, open_saved, place_of, play_day }
import ./rules/plans { first_plan }
import ./rules/sample_games { idle_until, umbrella_after }

with test_tabs

// Plants wild, umbrella, and plays its first days. The lures are then where they go from day 2.
fn plant_and_play(percent: Int, days: Int) -> BrowserTab {
  tab = open_saved(umbrella_after(0, percent))
  tab.click("Fast")
  for _ in 0..days {
    play_day(tab)
    move(tab, "Water", 1780)
    move(tab, "Salt", 1350)
  }

  tab
}

fn change_mark(tab: BrowserTab, percent: Int) {
  tab.click("Plan")
  tab.type("Mark", "{percent}")
  tab.click("Keep my trees")
  expect tab.count(css("dialog")) == 0
}

// The main button, and the card's likeness and twigs to clear.
fn button_and_score(tab: BrowserTab) -> Text {
  (work, _) = tab.texts(css(".work"))[0].cut(',')
  "{tab.texts(css("#go"))[0]}: {tab.texts(css(".likeness"))[0]}, {work}"
}

fn record_at(tab: BrowserTab, percent: Int) -> Text {
  tab.click("Plan")
  tab.type("Mark", "{percent}")
  record = tab.texts(css(".plan-record"))[0]
  tab.click("Cancel")
  record
}

// Starts the day, and returns the card's likeness once that day has ended.
fn likeness_at_dusk(tab: BrowserTab) -> Text {
  tab.click(css("#go"))
  expect becomes_true(15s, () => tab.texts(css(".doing")) == List.filled(3, "Full"))
  likeness = tab.texts(css(".likeness"))[0]
  expect becomes_true(15s, () => not tab.is_visible("Pause"))
  likeness
}

test "a lower mark keeps the game, and its win is that mark's record" {
  set_time_limit(120s)
  tab = plant_and_play(100, 2)
  expect button_and_score(tab) == "Start day 3: 71/100%, 23 twigs to clear"
  change_mark(tab, 85)
  expect button_and_score(tab) == "Start day 3: 71/85%, 23 twigs to clear"
  expect (place_of(tab, "Water"), place_of(tab, "Salt")) == (1780, 1350)
  expect likeness_at_dusk(tab) == "86/85%" and tab.is_visible("My Skyline, sculpted in 3 days")
  expect record_at(tab, 85) == "This plan's record is 3 days."
  expect record_at(tab, 100) == "This plan has no record."
}

test "a higher mark isn't won at the old one, and Replant keeps it" {
  set_time_limit(120s)
  tab = plant_and_play(50, 0)
  expect likeness_at_dusk(tab) == "37/50%"
  move(tab, "Water", 1780)
  move(tab, "Salt", 1350)
  change_mark(tab, 90)
  expect likeness_at_dusk(tab) == "71/90%" and tab.is_visible("Start day 3")
  expect likeness_at_dusk(tab) == "86/90%" and tab.count(css(".record")) == 0
  expect button_and_score(tab) == "Start day 4: 68/90%, 26 twigs to clear"
  tab.click("Replant")
  expect tab.is_visible("Start day 1") and tab.texts(css(".likeness")) == ["0/90%"]
}

test "the new mark is in every tab, and is one step for Undo" {
  set_time_limit(120s)
  tab = plant_and_play(100, 2)
  other = open_game()
  change_mark(tab, 85)
  expect button_and_score(other) == "Start day 3: 71/85%, 23 twigs to clear"
  tab.click("Undo")
  expect [tab, other].all(it => button_and_score(it) == "Start day 3: 71/100%, 23 twigs to clear")
  tab.click("Undo")
  expect [tab, other].all(it => it.is_visible("Start day 2"))
}

test "the new mark lasts through a reload, and is the one that's shared" {
  set_time_limit(120s)
  tab = open_saved(umbrella_after(2, 100))
  change_mark(tab, 85)
  tab.reload()
  expect button_and_score(tab) == "Start day 3: 71/85%, 23 twigs to clear"
  for button in ["Plan", "Share"] { tab.click(button) }
  expect tab.value("Link to this plan").ends_with("=wild-umbrella-85")
}

test "a half-played day goes back to its dawn, and Undo gives that dawn at the old mark" {
  set_time_limit(120s)
  tab = plant_and_play(100, 2)
  tab.click("Start day 3")
  expect becomes_true(15s, () => not tab.has_text(css(".work"), "23 twigs"))
  move(tab, "Water", 1760)
  change_mark(tab, 85)
  expect button_and_score(tab) == "Start day 3: 71/85%, 23 twigs to clear"
  expect place_of(tab, "Water") == 1780
  tab.click("Undo")
  expect button_and_score(tab) == "Start day 3: 71/100%, 23 twigs to clear"
  tab.click("Undo")
  expect tab.is_visible("Start day 2")
}

test "a day that has ended isn't lost by changing the mark in the night" {
  set_time_limit(120s)
  tab = open_saved(umbrella_after(2, 100))
  for button in ["Fast", "Start day 3"] { tab.click(button) }
  expect becomes_true(15s, () => tab.texts(css(".doing")) == List.filled(3, "Digesting"))
  change_mark(tab, 85)
  expect button_and_score(tab) == "Start day 4: 68/85%, 26 twigs to clear"
  expect tab.count(css(".record")) == 0
}

test "a new mark takes the banner away, and has that dusk judged again" {
  set_time_limit(120s)
  tab = open_saved(umbrella_after(3, 85))
  other = open_game()
  percent = each(80, 90)
  change_mark(tab, percent)
  if each(true, false) { tab.reload() }
  wait(2s)
  for it in [tab, other] {
    expect button_and_score(it).starts_with("End day 3: 86/{percent}%")
      and it.count(css(".toast")) == 0
    expect it.count(css(".triumph")) == 0 and it.count(css(".record")) == 0
  }

  expect tab.has_text(css(".advice"), "The mark has changed.")
  play_day(tab)
  if percent == 80 {
    expect tab.is_visible("My Skyline, sculpted in 3 days")
    expect record_at(tab, 80) == "This plan's record is 3 days."
  } else {
    expect button_and_score(tab) == "Start day 4: 68/90%, 26 twigs to clear"
    expect record_at(tab, 90) == "This plan has no record."
  }

  expect record_at(tab, 85) == "This plan's record is 3 days."
  tab.click("Undo")
  expect tab.is_visible("End day 3")
}

test "Undo brings back the old mark's banner" {
  set_time_limit(120s)
  tab = open_saved(umbrella_after(3, 85))
  change_mark(tab, 90)
  tab.click("Undo")
  expect tab.is_visible("My Skyline, sculpted in 3 days")
    and tab.texts(css(".record")) == ["3 days"]
}

test "Undo takes back the last 30 changes of mark, and no more" {
  set_time_limit(5m)
  tab = open_saved(umbrella_after(1, 100))
  change_mark(tab, 50)
  for turn in 0..30 {
    change_mark(tab, if turn % 2 == 0 { 60 } else { 70 })
  }

  for _ in 0..30 {
    expect tab.is_enabled("Undo")
    tab.click("Undo")
  }

  expect tab.is_disabled("Undo") and tab.is_visible("Start day 2")
  expect tab.has_text(css(".likeness"), "/50%")
}

// Swaps the first plan's first and last pieces.
fn swap_ends(tab: BrowserTab) {
  tab.focus(css(".planner li:first-child .sortable-handle"))
  for key in ["space", "down", "down", "down", "down", "space"] { tab.press(key) }
  tab.focus(css(".planner li:nth-child(4) .sortable-handle"))
  for key in ["space", "up", "up", "up", "space"] { tab.press(key) }
}

test "the button is there just for the planted row at another mark, and Plant still starts again" {
  set_time_limit(120s)
  tab = open_saved(idle_until(:planned(first_plan), 3))
  tab.click("Plan")
  expect not tab.is_visible("Keep my trees")
  for percent in [80, 75, 80] {
    tab.type("Mark", "{percent}")
    expect tab.is_visible("Keep my trees") == (percent == 80)
  }

  swap_ends(tab)
  expect kinds(tab) == ["hourglass", "wild", "arch", "wild", "umbrella"]
  expect not tab.is_visible("Keep my trees")
  swap_ends(tab)
  expect tab.is_visible("Keep my trees")
  tab.click("Plant")
  expect tab.is_visible("Start day 1") and tab.texts(css(".likeness")) == List.filled(3, "0/80%")
}

test "the button follows what another tab plants, and keeps that tab's days" {
  set_time_limit(120s)
  tab = open_saved(umbrella_after(1, 100))
  other = open_game()
  tab.click("Plan")
  tab.type("Mark", "85")
  other.click("Plan")
  enter_row(other, [:wild, :arch])
  other.click("Plant")
  expect not tab.is_visible("Keep my trees")
  for button in ["Undo", "Fast"] { other.click(button) }
  play_day(other)
  tab.click("Keep my trees")
  expect [tab, other].all(it => button_and_score(it) == "Start day 3: 71/85%, 23 twigs to clear")
}
