// The game that's being played, and everything that the player can do to it.
import extra/undo
import ./rules/game { Bite, Day, Game, Lure, ticks_a_second }
import ./rules/plans { Plan }
import ./rules/sites { Site, Slot }
import ./saving

const hurried_pace = 3.0
const days_to_undo = 30

pub live saved = saving.saved_journal(on.change: catch_up())

pub var play = @saved.journal.open(@saved.journal.last_slot)

// This grove's game as this tab last read or saved it.
var seen = @saved.journal.open(@saved.journal.last_slot)

pub var is_paused = false
pub var is_hurried = false
pub var shows_guides = true

var dawns = undo.History<Game>.new(max_steps: days_to_undo)

// Whether a lure has moved since the last save, and the player has yet to let go of it.
var is_carrying = false

// Time that has passed but doesn't yet make up a whole tick.
var spare_ticks = 0.0

// How many of the grove's seconds pass in one of ours.
pub live pace = if @is_paused { 0.0 } else if @is_hurried { hurried_pace } else { 1.0 }
pub live can_undo = @dawns.can_undo()

// My Skyline's game as of its last save, which is what Plant and Keep my trees would change. While
// it's open, that's this tab's own copy, which lasts even if the storage is cleared.
live skyline = if @play.site.slot() == :my_skyline {
  @seen
} else {
  @saved.journal.open(:my_skyline)
}

// Unless a save has failed, leaving loses only a half-played day, or a move that's still being
// made.
tested claim if not @is_carrying and @play.settled() is some(kept) {
  @saved.journal.open(@play.site.slot()) == kept
}

pub fn move_lure(lure: Lure, x: Int) {
  @play.move_lure(lure, x)
  @is_carrying = true
}

// A move is saved only as it ends. The browser's storage has no lock, so saving all the way through
// a drag could write over another tab's save.
pub fn put_lure_down() {
  if @is_carrying { save() }
}

// The one main button starts a day, and pauses or resumes one that has started.
pub fn start_or_pause() {
  if not @play.is_waiting() {
    @is_paused = not @is_paused
    return
  }

  put_lure_down()
  @dawns.record(@play)
  @play.carry_on()
  if @play.phase is :night(_) { save_ended_day() }
}

pub fn pause() { @is_paused = not @play.is_waiting() }

// Goes back to the last time that the game was waiting, with the lures as they were then.
pub fn undo_day() {
  if not @dawns.undo(edit @play) { return }
  @is_paused = false
  save()
}

// This needs no "Are you sure?", since it can be undone.
pub fn start_over() { replant(Game(@play.site)) }

// The day of the game that planting this plan would replace, if that has reached its first dusk.
pub fn day_at_stake(plan: Plan) -> Day? {
  if @skyline.site != :planned(plan) and @skyline.has_reached_dusk() { @skyline.day } else { none }
}

// Goes to My Skyline, and replants it unless it has this plan already. Returns whether it has now.
pub fn plant(plan: Plan) -> Bool {
  site = Site.planned(plan)
  if not site.is_allowed() { return false }
  announced = day_at_stake(plan)
  visit(:my_skyline)

  // Going there can turn up another tab's game, which the planner has yet to name.
  if day_at_stake(plan) is some(day) and day != announced { return false }
  if site != @play.site { replant(Game(site)) }
  site == @play.site
}

pub fn can_keep_trees(plan: Plan) -> Bool { @skyline.site.differs_only_in_mark(plan) }

// Goes to My Skyline, and carries on its game with this plan's mark.
pub fn keep_trees(plan: Plan) {
  if not can_keep_trees(plan) or not Site.planned(plan).is_allowed() { return }
  visit(:my_skyline)
  change_game((edit grove) => grove.change_mark(plan))
}

fn replant(fresh: Game) { change_game((edit grove) => grove = fresh) }

fn change_game(make_change: fn(edit Game)) {
  // Undo comes back to a half-played day at its dawn, and gets no step if nothing has changed.
  if @play.settled() is some(kept) { @play = kept } else { @dawns.undo(edit @play) }
  @dawns.change(edit @play, make_change)
  @is_paused = false
  save()
}

pub fn visit(slot: Slot) {
  if slot == @play.site.slot() { return }
  put_lure_down()
  take_up(@saved.journal.open(slot))
  save()
}

// Undo is cleared, since its steps lead back through some other game.
fn take_up(take other: Game) {
  @seen = other
  @play = other
  @dawns.clear()
  @is_paused = false
}

pub fn toggle_hurry() { @is_hurried = not @is_hurried }
pub fn toggle_guides() { @shows_guides = not @shows_guides }

// Returns the bites that were taken in that time.
pub fn pass_time(seconds: F64) -> List<Bite> {
  var bites = List<Bite>()
  if @play.is_waiting() or @is_paused { return bites }

  day = @play.day
  @spare_ticks += seconds * @pace * F64(ticks_a_second)
  while @spare_ticks >= 1.0 {
    @spare_ticks -= 1.0
    bites.append(@play.tick())
  }

  if @play.day != day or @play.phase == :triumph { save_ended_day() }
  bites
}

// No day ends unsaved without a warning, even if the last one was dismissed.
fn save_ended_day() {
  @saved.renew_warning()
  save()
}

// Nothing is saved by day, so a day that's left half played begins again from its dawn.
fn save() {
  @is_carrying = false
  kept = @play.settled() else return
  @saved.note(kept, copy @seen)
}

// If another tab has saved this grove, this one carries on from there. If the save has been
// damaged, it starts again, as the notice says.
fn catch_up() {
  newest = @saved.journal.latest(@play.site.slot()) else return
  if newest == @seen or newest == @play.settled() { @seen = newest } else { take_up(newest) }
}

// This is here so that app.stet's claim can name it.
pub fn dismiss_losses() { @saved.dismiss_losses() }
