// Saves for tests to damage, in the form that the page has always written.
import json
import ./game { Game }
import ./journal { Journal }
import ./plans { first_plan }
import ./sample_games { arch_plan, idle_until, won_in }
import ./sites { Slot }

pub fn three_games() -> List<Game> {
  [idle_until(:shade, 4), idle_until(:gateway, 3), idle_until(:noon, 2)]
}

// A save with `text` in place of one grove's game. It was last played in The Gateway, and has a
// record of 3 days in First Shade.
pub fn save_with(games: [Game], slot: Slot, text: Str) -> Text {
  entries = games.map(play => {
    "[\"{play.site.slot().name}\",{if play.site.slot() == slot { Text(text) } else { json.encode(play) }}]"
  })

  `{"last_site":"gateway","games":[` + entries.join(",") + `],"records":[["shade",3]]}`
}

// The save of the three games, with a piece of one's text replaced.
pub fn edited(slot: Slot, was: Str, now: Str) -> Text {
  games = three_games()
  text = json.encode(games[Int(slot)])
  expect text.contains(was)
  save_with(games, slot, text.replace(was, now))
}

// Arch, wild at day 2, beside The Gateway at day 3 and a record for each of two plans.
pub fn save_of_arch_plan() -> Text {
  var notes = Journal()
  for play in [
    won_in(:planned(first_plan), 17),
    won_in(:planned(arch_plan), 9),
    idle_until(:gateway, 3),
    idle_until(:planned(arch_plan), 2),
  ] {
    notes.note(play, notes.open(play.site.slot()))
  }

  json.encode(notes)
}
