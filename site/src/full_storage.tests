// Playing on while the browser can't save, and what's stored once it can.
import random
import test_tabs { BrowserTab, css }
import ./player {
  after_one_day, damaged_copy, move, open_game, open_phone, open_saved, open_text, place_of,
  play_day, save_key, save_warning, store_save, stored_journal,
}
import ./rules/game { Game }
import ./rules/journal
import ./rules/keeper
import ./rules/sample_games { idle_until, umbrella_after }
import ./rules/sample_saves { edited, old_save }
import ./rules/sites { Slot }

with test_tabs

test "when the browser can't save, the player is told, and the days still add up" {
  set_time_limit(120s)
  tab = after_one_day()
  tab.set_storage_full(true)
  play_day(tab)
  expect tab.is_visible(save_warning)
  tab.click("The Gateway")
  tab.click("First Shade")
  expect tab.is_visible("Start day 3")
}

// Both are at the dawn of day 2 of First Shade, with the water at 630, and storage is full.
fn two_tabs_with_no_room() -> (BrowserTab, BrowserTab) {
  (tab, other) = (open_saved(idle_until(:shade, 2)), open_game())
  for it in [tab, other] { it.click("Fast") }
  tab.set_storage_full(true)
  (tab, other)
}

fn win(tab: BrowserTab) {
  tab.visit("/#plan=wild-umbrella-85")
  tab.click("Plant")
  for (water, salt) in [(1340, 1770), (1780, 1350), (1780, 1350)] {
    move(tab, "Water", water)
    move(tab, "Salt", salt)
    play_day(tab)
  }
}

fn expect_win_and_other_tabs_move(tab: BrowserTab) {
  tab.click("My Skyline")
  expect tab.is_visible("My Skyline, sculpted in 3 days")
  expect tab.texts(css(".record")) == ["3 days"]
  tab.click("First Shade")
  expect tab.is_visible("Start day 2") and place_of(tab, "Water") == 650
}

test "a tab whose save failed saves again once there's room, though another has saved since" {
  set_time_limit(120s)
  (tab, other) = two_tabs_with_no_room()
  tab.click("My Skyline")
  tab.click("Dismiss")
  tab.set_storage_full(false)
  move(other, "Water", 650)
  other.close()
  win(tab)
  expect not tab.is_visible(save_warning)
  tab.reload()
  expect_win_and_other_tabs_move(tab)
}

test "one save stores what was played and won in every grove while there was no room" {
  set_time_limit(120s)
  (tab, other) = two_tabs_with_no_room()
  win(tab)
  tab.click("The Gateway")
  play_day(tab)
  tab.set_storage_full(false)
  move(other, "Water", 650)
  expect tab.is_visible(save_warning)
  move(tab, "Water", 620)
  expect not tab.is_visible(save_warning)
  tab.reload()
  expect tab.attribute("The Gateway", "aria-current") == "true"
  expect tab.is_visible("Start day 2") and place_of(tab, "Water") == 620
  expect_win_and_other_tabs_move(tab)
}

test "each unsaved day warns again, and gives way to another tab's save of that grove" {
  set_time_limit(120s)
  (tab, other) = two_tabs_with_no_room()
  play_day(tab)
  tab.click("Dismiss")
  expect not tab.is_visible(save_warning)
  play_day(tab)
  expect tab.is_visible(save_warning)
  tab.set_storage_full(false)
  move(other, "Water", 650)
  expect tab.is_visible("Start day 2") and place_of(tab, "Water") == 650
  play_day(tab)
  for it in [tab, other] {
    expect it.is_visible("Start day 3")
    it.reload()
    expect it.is_visible("Start day 3")
  }
}

test "a dismissed warning stays away for moves and visits, and comes back with an unsaved day" {
  set_time_limit(120s)
  tab = open_game()
  tab.set_storage_full(true)
  move(tab, "Water", 650)
  expect tab.is_visible(save_warning)
  tab.click("OK")
  move(tab, "Water", 670)
  for button in ["The Gateway", "Fast"] { tab.click(button) }
  expect not tab.is_visible(save_warning)
  play_day(tab)
  expect tab.is_visible(save_warning)
}

test "an unsaved win gives way to another tab's save, but its record is kept, and stored later" {
  set_time_limit(120s)
  (tab, other) = (open_saved(umbrella_after(2, 85)), open_game())
  tab.set_storage_full(true)
  tab.click("Fast")
  play_day(tab)
  expect tab.is_visible("My Skyline, sculpted in 3 days")

  tab.set_storage_full(false)
  move(other, "Water", 1800)
  expect tab.is_visible("Start day 3") and place_of(tab, "Water") == 1800
  expect tab.texts(css(".record")) == ["3 days"] and tab.is_visible(save_warning)
  expect other.count(css(".record")) == 0

  move(tab, "Salt", 1370)
  expect not tab.is_visible(save_warning) and other.texts(css(".record")) == ["3 days"]
}

test "a tab that can't save keeps its games when another save goes unheard, or storage is cleared" {
  set_time_limit(120s)
  tab = open_text(old_save())
  tab.set_storage_full(true)
  move(tab, "Water", 620)
  tab.click("First Shade")
  tab.set_storage_full(false)
  is_cleared = each(true, false)
  theirs = if is_cleared { none } else { some(edited(:noon, `"water":630`, `"water":650`)) }
  store_save(tab, theirs, is_heard: each(true, false))
  tab.click("The Timekeeper")
  tab.reload()
  expect tab.is_visible("Start day 2")
  expect place_of(tab, "Water") == if is_cleared { 630 } else { 650 }
  tab.click("The Gateway")
  expect tab.is_visible("Start day 3") and place_of(tab, "Water") == 620
  expect tab.texts(css(".record")) == ["3 days"] and tab.stored_keys(:local) == [save_key]
}

test "damage that's met with no room is told once, and its text is kept when there's room" {
  set_time_limit(120s)
  tab = open_text(old_save())
  tab.set_storage_full(true)
  move(tab, "Water", 620)
  tab.click("Dismiss")
  tab.set_storage_full(false)
  damaged = edited(:noon, `"growth":1`, `"growth":99`)
  store_save(tab, damaged)
  expect tab.has_text(css(".toast"), "The Timekeeper had to start again")
  tab.set_storage_full(true)
  tab.click("Dismiss")
  tab.set_storage_full(false)
  tab.click("The Timekeeper")
  tab.reload()
  expect tab.is_visible("Start day 1") and tab.count(css(".toast")) == 0
  expect damaged_copy(tab) == damaged
  tab.click("The Gateway")
  expect place_of(tab, "Water") == 620
}

test "on a phone the warning covers no button" {
  set_time_limit(120s)
  tab = open_phone(390, 760, Game(:shade))
  tab.set_storage_full(true)
  tab.click("The Gateway")
  toast = tab.bounding_box(css(".toast"))
  buttons = tab.bounding_boxes(css("header button, .controls button, .lure"))
  expect not buttons.any(button => button.overlaps(toast))
}

// What one tab should be holding. `record` is My Skyline's, which is the only grove that's won.
data Held {
  slot: Slot = :my_skyline,
  unsaved: Map<Slot, Game> = Map(),
  record: Int? = none,
  has_failed: Bool = false,
  is_warned: Bool = false,
}

// A plain model of two tabs and their storage, from the words of README.md.
data Model {
  games: Map<Slot, Game>,
  record: Int? = none,
  last_slot: Slot = :my_skyline,
  is_full: Bool = false,
  tabs: List<Held> = [Held {}, Held {}],
}

fn best(one: Int?, other: Int?) -> Int? { [one, other].filter_map(days => days).min() }

fn Model.game(self, who: Int) -> Game {
  slot = @tabs[who].slot
  @tabs[who].unsaved.get(slot) else @games.get(slot) else Game(slot.first_site())
}

fn Model.save(edit self, who: Int, play: Game, has_day_ended: Bool = false) {
  var held = copy @tabs[who]
  held.unsaved[held.slot] = play
  held.record = best(held.record, play.won_on)

  // Saving just what's stored already takes no room.
  is_stored = held.unsaved.all((slot, played) => @games.get(slot) == played)
    and (best(@record, held.record), held.slot) == (@record, @last_slot)
  if @is_full and not is_stored {
    is_warned = held.is_warned or has_day_ended or not held.has_failed
    @tabs[who] = Held { ..held, has_failed: true, is_warned }
    return
  }

  for slot, played in held.unsaved {
    is_new = played != (@games.get(slot) else Game(slot.first_site()))
    if is_new { _ = @tabs[1 - who].unsaved.swap_remove(slot) }
    @games[slot] = played
  }

  @record = best(@record, held.record)
  @last_slot = held.slot
  @tabs[who] = Held { slot: held.slot }
}

type Step = nudge | travel | play | replant | dismiss | reload

// The chances of each.
const steps: List<Step> = [
  :nudge, :nudge, :travel, :travel, :play, :play, :play, :replant, :dismiss, :dismiss, :reload,
]

fn take_step(edit model: Model, tab: BrowserTab, who: Int, step: Step) {
  var play = model.game(who)
  match step {
    :nudge => if play.phase == :dawn {
      move(tab, "Salt", play.salt + 20)
      play.move_lure(:salt, play.salt + 20)
      model.save(who, play)
    }
    :travel => {
      slot = if model.tabs[who].slot == :shade { Slot.my_skyline } else { :shade }
      tab.click(slot.title)
      model.tabs[who].slot = slot
      model.save(who, model.game(who))
    }
    :play => {
      play_day(tab)
      keeper.play_day(edit play)
      model.save(who, play, has_day_ended: true)
    }
    :replant => {
      tab.click("Replant")
      model.save(who, Game(play.site))
    }
    :dismiss => if model.tabs[who].is_warned {
      tab.click("Dismiss")
      model.tabs[who].is_warned = false
    }
    :reload => {
      tab.reload()
      tab.click("Fast")
      model.tabs[who] = Held { slot: model.last_slot }
    }
  }
}

fn expect_tab_to_match(model: Model, tab: BrowserTab, who: Int) {
  play = model.game(who)
  if play.phase == :dawn {
    expect tab.is_visible("Start day {play.day}") and place_of(tab, "Salt") == play.salt
  } else {
    expect tab.is_visible("My Skyline, sculpted in {play.day} days")
  }

  record = best(model.record, model.tabs[who].record)
  expect tab.texts(css(".record")) == if record is some(days) { ["{days} days"] } else { [] }
  expect tab.is_visible(save_warning) == model.tabs[who].is_warned
}

test "whatever two tabs do as storage fills and empties, they save, show and warn as the model does" {
  set_time_limit(10m)
  var rng = random.new(each(0..3))

  // My Skyline is a day from being won.
  eve = umbrella_after(2, 80)
  var model = Model { games: Map.of([eve], play => (Slot.my_skyline, play)) }
  tabs = [open_saved(eve), open_game()]
  for tab in tabs { tab.click("Fast") }
  for turn in 0..30 {
    model.is_full = turn % 10 < 6
    tabs[0].set_storage_full(model.is_full)
    who = rng.below(2)
    tabs[1 - who].hide()
    tabs[who].show()
    take_step(edit model, tabs[who], who, steps[rng.below(steps.size)])

    stored = stored_journal(tabs[who])
    expect Slot.all.filter(slot => stored.find(slot) != model.games.get(slot)) == []
    expect stored.records.get(eve.site) == model.record and stored.last_slot == model.last_slot
    for place, tab in tabs { expect_tab_to_match(model, tab, place) }
  }
}
