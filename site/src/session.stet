// The game that's being played, and everything that the player can do to it.
import ./rules/game { Bite, Game, Lure, ticks_a_second }

const hurried_pace = 3.0

pub var play = Game(:shade)
pub var is_paused = false
pub var is_hurried = false
pub var shows_guides = true

// Time that has passed but doesn't yet make up a whole tick.
var spare_ticks = 0.0

// How many of the grove's seconds pass in one of ours.
pub live pace = if @is_paused { 0.0 } else if @is_hurried { hurried_pace } else { 1.0 }

pub fn move_lure(lure: Lure, x: Int) { @play.move_lure(lure, x) }

// The one main button starts a day, and pauses or resumes one that has started.
pub fn start_or_pause() {
  if @play.is_waiting() { @play.carry_on() } else { @is_paused = not @is_paused }
}

pub fn toggle_hurry() { @is_hurried = not @is_hurried }
pub fn toggle_guides() { @shows_guides = not @shows_guides }

// Returns the bites that were taken in that time.
pub fn pass_time(seconds: F64) -> List<Bite> {
  var bites = List<Bite>()
  if @play.is_waiting() or @is_paused { return bites }

  @spare_ticks += seconds * @pace * F64(ticks_a_second)
  while @spare_ticks >= 1.0 {
    @spare_ticks -= 1.0
    bites.append(@play.tick())
  }

  bites
}
