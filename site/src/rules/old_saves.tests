// Saves for tests to damage, in the form that the page has always written.
import json
import ./game { Game }
import ./journal { Journal }
import ./keeper
import ./plans { Plan, first_plan }
import ./sites { Site, Slot }

// The dawn of a day, with the lures never moved.
pub fn idle_until(site: Site, day: Int) -> Game {
  var play = Game(site)
  while play.day < day { keeper.play_day(edit play) }
  play
}

pub fn three_games() -> List<Game> {
  [idle_until(:shade, 4), idle_until(:gateway, 3), idle_until(:noon, 2)]
}

// A save with `text` in place of one grove's game. It was last played in The Gateway, and has a
// record of 3 days in First Shade.
pub fn save_with(games: [Game], slot: Slot, text: Str) -> Text {
  entries = games.map(play => {
    "[\"{play.site.slot().name}\",{if play.site.slot() == slot { Text(text) } else { json.encode(play) }}]"
  })

  `{"last_site":"gateway","games":[` + entries.join(",") + `],"records":[["shade",3]]}`
}

// The save of the three games, with a piece of one's text replaced.
pub fn edited(slot: Slot, was: Str, now: Str) -> Text {
  games = three_games()
  text = json.encode(games[Int(slot)])
  expect text.contains(was)
  save_with(games, slot, text.replace(was, now))
}

pub const arch_plan = Plan { row: [:arch, :wild], mark: 90 }

pub fn umbrella_at(mark: Int) -> Plan { Plan { row: [:wild, :umbrella], mark } }

// Wild, umbrella after some days, the first three of which end at 37%, 71% and 86%.
pub fn umbrella_after(days: Int, mark: Int) -> Game {
  var play = Game(:planned(umbrella_at(mark)))
  play.move_lure(:water, 1340)
  play.move_lure(:salt, 1770)
  for _ in 0..days {
    keeper.play_day(edit play)
    play.move_lure(:water, 1780)
    play.move_lure(:salt, 1350)
  }

  play
}

// A first dawn that says it has been won.
pub fn won_in(site: Site, days: Int) -> Game {
  json.decode<Game>(json.encode(Game(site)).replace(`"day":1`, "\"day\":{days},\"won_on\":{days}"))
}

// Arch, wild at day 2, beside The Gateway at day 3 and a record for each of two plans.
pub fn save_of_arch_plan() -> Text {
  var notes = Journal()
  for play in [
    won_in(:planned(first_plan), 17),
    won_in(:planned(arch_plan), 9),
    idle_until(:gateway, 3),
    idle_until(:planned(arch_plan), 2),
  ] {
    notes.note(play, notes.open(play.site.slot()))
  }

  json.encode(notes)
}
