// What the planner says before Plant replaces a game.
import json
import test_tabs { BrowserTab, css }
import ./player { enter_row, open_text }
import ./rules/game { Game }
import ./rules/journal { Journal }
import ./rules/old_saves { idle_until, umbrella_at }

with test_tabs

// A save of these games, the last of which is open.
fn save_of(games: [Game]) -> Text {
  var notes = Journal()
  for play in games { notes.note(play, play) }
  json.encode(notes)
}

fn said(tab: BrowserTab) -> List<Text> { tab.texts(css(".replacing")) }

fn sentence(day: Int) -> List<Text> { ["Plant will replace the game at day {day} in My Skyline."] }

test "the planner names the day of the game that Plant would replace, from another grove too" {
  set_time_limit(120s)
  tab = open_text(save_of([idle_until(:planned(umbrella_at(100)), 18), Game(:gateway)]))
  tab.visit("/#plan=wild-arch-75")
  expect said(tab) == sentence(18)
  tab.visit("/#plan=wild-umbrella-60")
  expect said(tab) == sentence(18) and tab.is_visible("Keep my trees")
  tab.type("Mark", "100")
  expect said(tab) == []
  tab.type("Mark", "60")
  expect said(tab) == sentence(18)
  tab.click("Remove piece 1")
  expect said(tab) == []

  tab.visit("/#plan=wild-arch-75")
  for button in ["Plant", "Plan"] { tab.click(button) }
  tab.type("Mark", "80")
  expect said(tab) == []
  enter_row(tab, [:hourglass, :wild])
  expect said(tab) == [] and tab.is_enabled("Plant")
  for button in ["Cancel", "Undo"] { tab.click(button) }
  expect tab.is_visible("Start day 18")
}
