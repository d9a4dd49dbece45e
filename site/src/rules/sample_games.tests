// Games for tests to start from: some that are played, and some that are forged.
import json
import ./game { Game }
import ./grove { Grove }
import ./keeper
import ./plans { Plan }
import ./sites { Site }
import ./twig { Twig }

// The dawn of a day, with the lures never moved.
pub fn idle_until(site: Site, day: Int) -> Game {
  var play = Game(site)
  while play.day < day { keeper.play_day(edit play) }
  play
}

// The dusk at which the test player wins, when it takes this game over.
pub fn played_to_win(take play: Game) -> Game {
  while play.won_on is none {
    keeper.place_lures(edit play)
    keeper.play_day(edit play)
  }

  play
}

// The dawn of the day on which the test player wins a grove.
pub fn eve_of_triumph(site: Site) -> Game {
  var dawn = Game(site)
  loop {
    keeper.place_lures(edit dawn)
    var dusk = copy dawn
    keeper.play_day(edit dusk)
    if dusk.won_on is not none { return dawn }
    dawn = dusk
  }
}

pub const arch_plan = Plan { row: [:arch, :wild], mark: 90 }

pub fn umbrella_at(mark: Int) -> Plan { Plan { row: [:wild, :umbrella], mark } }

// Wild, umbrella after some days, the first three of which end at 37%, 71% and 86%.
pub fn umbrella_after(days: Int, mark: Int) -> Game {
  var play = Game(:planned(umbrella_at(mark)))
  play.move_lure(:water, 1340)
  play.move_lure(:salt, 1770)
  for _ in 0..days {
    keeper.play_day(edit play)
    play.move_lure(:water, 1780)
    play.move_lure(:salt, 1350)
  }

  play
}

// The game with a piece of its saved form replaced, since no other module can set its fields.
pub fn forged(play: Game, was: Str, now: Str) -> Game {
  text = json.encode(play)
  expect text.contains(was)
  json.decode<Game>(text.replace(was, now))
}

pub fn with_twigs(play: Game, twigs: [Twig]) -> Game {
  forged(play, json.encode(play.grove), json.encode(Grove(twigs)))
}

// A first dawn that says it has been won.
pub fn won_in(site: Site, days: Int) -> Game {
  forged(Game(site), `"day":1`, "\"day\":{days},\"won_on\":{days}")
}
