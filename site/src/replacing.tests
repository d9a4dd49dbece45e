// What the planner says before Plant replaces a game.
import json
import test_tabs { BrowserTab, css, wait }
import ./player { enter_row, open_text, saved_skyline, store_save }
import ./rules/game { Game }
import ./rules/journal { Journal }
import ./rules/links
import ./rules/plans { Plan, first_plan }
import ./rules/sample_games { arch_plan, forged, idle_until, umbrella_at }
import ./rules/sample_saves { save_of }

with test_tabs

fn said(tab: BrowserTab) -> List<Text> { tab.texts(css(".replacing")) }

fn sentence(day: Int) -> List<Text> { ["Plant will replace the game at day {day} in My Skyline."] }

test "the planner names the day of the game that Plant would replace, from another grove too" {
  set_time_limit(120s)
  tab = open_text(save_of([idle_until(:planned(umbrella_at(100)), 18), Game(:gateway)]))
  tab.visit("/#plan=wild-arch-75")
  expect said(tab) == sentence(18)
  tab.visit("/#plan=wild-umbrella-60")
  expect said(tab) == sentence(18) and tab.is_visible("Keep my trees")
  tab.type("Mark", "100")
  expect said(tab) == []
  tab.type("Mark", "60")
  expect said(tab) == sentence(18)
  tab.click("Remove piece 1")
  expect said(tab) == []

  tab.visit("/#plan=wild-arch-75")
  for button in ["Plant", "Plan"] { tab.click(button) }
  tab.type("Mark", "80")
  expect said(tab) == []
  enter_row(tab, [:hourglass, :wild])
  expect said(tab) == [] and tab.is_enabled("Plant")
  for button in ["Cancel", "Undo"] { tab.click(button) }
  expect tab.is_visible("Start day 18")
}

// A game that says it was won at its first dusk.
fn first_day_win() -> Game {
  forged(Game(:planned(arch_plan)), `"phase":"dawn"`, `"phase":"triumph","won_on":1`)
}

// How far My Skyline has got, and the day that it's at once it has reached its first dusk.
table Progress | day: Int? {
  dawn         | none
  morning      | none
  won          | 1
  mark_changed | 1
  night        | 2
  second_day   | 2
}

fn open_at(progress: Progress) -> BrowserTab {
  var play = match progress {
    :dawn | :morning => Game(:planned(arch_plan))
    :won | :mark_changed | :night => first_day_win()
    :second_day => idle_until(:planned(arch_plan), 2)
  }

  if progress == :mark_changed { play.change_mark(Plan { ..arch_plan, mark: 100 }) }
  tab = open_text(save_of([play]))
  if progress is :morning | :night | :second_day {
    tab.click(css("#go"))
    wait(1s)
  }

  tab
}

test "the planner speaks just when pressing Plant then replaces a game that has reached a dusk" {
  set_time_limit(120s)
  progress = each(Progress.all)
  tab = open_at(progress)
  if each(true, false) { tab.click("First Shade") }
  before = saved_skyline(tab)
  :planned(planted) = before.site else panic("My Skyline has a plan")
  for plan in [planted, Plan { ..planted, mark: 55 }, umbrella_at(planted.mark)] {
    tab.visit("/#{links.fragment_of(plan)}")
    warning = said(tab)
    tab.click("Plant")
    is_replaced = saved_skyline(tab) != before
    expect warning == if is_replaced and progress.day is some(day) { sentence(day) } else { [] }
    if is_replaced { tab.click("Undo") }
  }
}

test "Plant doesn't replace a game that another tab has played until the planner has named it" {
  set_time_limit(120s)
  open_grove = each(Game(:gateway), Game(:planned(first_plan)))
  tab = open_text(save_of([open_grove]))
  tab.visit("/#plan=wild-arch-75")
  expect said(tab) == []

  theirs = idle_until(:planned(first_plan), 3)
  is_heard = each(true, false)
  store_save(tab, save_of([theirs]), is_heard: is_heard)
  if not is_heard { tab.click("Plant") }
  expect said(tab) == sentence(3) and saved_skyline(tab) == theirs
  tab.click("Plant")
  expect tab.is_visible("Start day 1") and tab.texts(css(".plot h2")) == ["Arch"]
}
