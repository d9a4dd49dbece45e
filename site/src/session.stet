// The game that's being played, and everything that the player can do to it.
import storage
import extra/undo
import ./rules/game { Bite, Day, Game, Lure, ticks_a_second }
import ./rules/journal { Backlog, Journal, Losses }
import ./rules/plans { Plan }
import ./rules/sites { Site, Slot }

const hurried_pace = 3.0
const days_to_undo = 30
const save_key = "topiary"

live saved = storage.slot(
  save_key,
  Journal(),
  from_text: journal.from_text,
  shows_notice: false,
  on.outside_change: catch_up(),
)

// Once a save has failed, the slot takes in no other tab's, and won't `change` one. So until a save
// works again, this tab reads theirs itself, and keeps its own changes on top of them here.
var backlog: Backlog? = none

live other_tabs = storage.watch(save_key, on.outside_change: {
  update_backlog()
  catch_up()
})

// The journal as this tab has it, stored or not.
live notes = if @backlog is some(unsaved) { unsaved.wanted } else { @saved.value }

var is_warning_dismissed = false
pub live warns_of_failed_save = @backlog is not none and not @is_warning_dismissed

pub var play = @saved.value.open(@saved.value.last_site)

// This grove's game as this tab last read or saved it.
var seen = @saved.value.open(@saved.value.last_site)

pub var is_paused = false
pub var is_hurried = false
pub var shows_guides = true

var dawns = undo.History<Game>.new(max_steps: days_to_undo)

// Whether a lure has moved since the last save, and the player has yet to let go of it.
var is_carrying = false

// Time that has passed but doesn't yet make up a whole tick.
var spare_ticks = 0.0

// How many of the grove's seconds pass in one of ours.
pub live pace = if @is_paused { 0.0 } else if @is_hurried { hurried_pace } else { 1.0 }
pub live can_undo = @dawns.can_undo()
pub live records = @notes.records
pub live losses = @notes.losses
live skyline = @notes.open(:my_skyline)

// Unless a save has failed, leaving loses only a half-played day, or a move that's still being
// made.
tested claim if not @is_carrying and @play.settled() is some(kept) {
  @notes.open(@play.site.slot()) == kept
}

pub fn site_in(slot: Slot) -> Site { @notes.site_in(slot) }

pub fn move_lure(lure: Lure, x: Int) {
  @play.move_lure(lure, x)
  @is_carrying = true
}

// A move is saved only as it ends. The browser's storage has no lock, so saving all the way through
// a drag could write over another tab's save.
pub fn put_lure_down() {
  if @is_carrying { save() }
}

// The one main button starts a day, and pauses or resumes one that has started.
pub fn start_or_pause() {
  if not @play.is_waiting() {
    @is_paused = not @is_paused
    return
  }

  put_lure_down()
  @dawns.record(@play)
  @play.carry_on()
  if @play.phase is :night(_) { save_ended_day() }
}

pub fn pause() { @is_paused = not @play.is_waiting() }

// Goes back to the last time that the game was waiting, with the lures as they were then.
pub fn undo_day() {
  if not @dawns.undo(edit @play) { return }
  @is_paused = false
  save()
}

// This needs no "Are you sure?", since it can be undone.
pub fn start_over() { replant(Game(@play.site)) }

// The day of the game that planting this plan would replace, if that has reached its first dusk.
pub fn day_at_stake(plan: Plan) -> Day? {
  game = if @play.site.slot() == :my_skyline { @seen } else { @skyline }
  if game.site != :planned(plan) and game.has_reached_dusk() { game.day } else { none }
}

// Goes to My Skyline, and replants it unless it has this plan already. Returns whether it has now.
pub fn plant(plan: Plan) -> Bool {
  site = Site.planned(plan)
  if not site.is_allowed() { return false }
  announced = day_at_stake(plan)
  visit(:my_skyline)

  // Going there can turn up another tab's game, which the planner has yet to name.
  if day_at_stake(plan) is some(day) and day != announced { return false }
  if site != @play.site { replant(Game(site)) }
  site == @play.site
}

pub fn can_keep_trees(plan: Plan) -> Bool {
  planted = if @play.site.slot() == :my_skyline { @play.site } else { site_in(:my_skyline) }
  planted.differs_only_in_mark(plan)
}

// Goes to My Skyline, and carries on its game with this plan's mark.
pub fn keep_trees(plan: Plan) {
  if not can_keep_trees(plan) or not Site.planned(plan).is_allowed() { return }
  visit(:my_skyline)
  change_game((edit grove) => grove.change_mark(plan))
}

fn replant(fresh: Game) { change_game((edit grove) => grove = fresh) }

fn change_game(make_change: fn(edit Game)) {
  // Undo comes back to a half-played day at its dawn, and gets no step if nothing has changed.
  if @play.settled() is some(kept) { @play = kept } else { @dawns.undo(edit @play) }
  @dawns.change(edit @play, make_change)
  @is_paused = false
  save()
}

pub fn visit(slot: Slot) {
  if slot == @play.site.slot() { return }
  put_lure_down()
  take_up(@notes.open(slot))
  save()
}

// Undo is cleared, since its steps lead back through some other game.
fn take_up(take other: Game) {
  @seen = other
  @play = other
  @dawns.clear()
  @is_paused = false
}

// If another tab has saved this grove, this one carries on from there. If the save has been
// damaged, it starts again, as the notice says.
fn catch_up() {
  newest = @notes.latest(@play.site.slot()) else return
  if newest == @seen or newest == @play.settled() { @seen = newest } else { take_up(newest) }
}

pub fn toggle_hurry() { @is_hurried = not @is_hurried }
pub fn toggle_guides() { @shows_guides = not @shows_guides }

// Returns the bites that were taken in that time.
pub fn pass_time(seconds: F64) -> List<Bite> {
  var bites = List<Bite>()
  if @play.is_waiting() or @is_paused { return bites }

  day = @play.day
  @spare_ticks += seconds * @pace * F64(ticks_a_second)
  while @spare_ticks >= 1.0 {
    @spare_ticks -= 1.0
    bites.append(@play.tick())
  }

  if @play.day != day or @play.phase == :triumph { save_ended_day() }
  bites
}

// No day ends unsaved without a warning, even if the last one was dismissed.
fn save_ended_day() {
  @is_warning_dismissed = false
  save()
}

pub fn dismiss_warning() { @is_warning_dismissed = true }

// Nothing is saved by day, so a day that's left half played begins again from its dawn.
fn save() {
  @is_carrying = false
  kept = @play.settled() else return
  known = copy @seen
  change_journal((edit it) => it.note(kept, known))
}

pub fn dismiss_losses() { change_journal((edit it) => it.dismiss_losses()) }

// Makes a change to the newest journal, and stores that along with any backlog.
fn change_journal(make_change: pure fn(edit Journal)) {
  update_backlog()
  keep_damaged_text()
  stored = if @backlog is some(unsaved) {
    var wanted = copy unsaved.wanted
    make_change(edit wanted)
    @saved.set(wanted)
    unsaved.stored
  } else {
    @saved.change(it => {
      before = copy it
      make_change(edit it)
      before
    })
  }

  if @saved.has_failed {
    @backlog = Backlog { stored, wanted: @saved.value }
  } else {
    @backlog = none
    @is_warning_dismissed = false
  }

  catch_up()
}

fn update_backlog() {
  unsaved = @backlog else return
  newest = Storage.get(:local, save_key).map(text => journal.from_text(text)) else Journal()
  @backlog = unsaved.on_top_of(newest)
}

// This comes before each change to the journal, which writes over whatever couldn't be read.
fn keep_damaged_text() {
  if (@backlog?.stored.losses else @losses) == Losses {} { return }
  text = Storage.get(:local, save_key) else return
  if journal.intact(text) is none { _ = Storage.set(:local, "{save_key}.unread", text) }
}
