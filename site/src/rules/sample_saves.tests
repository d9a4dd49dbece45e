// The text of saves, for tests to open or to damage.
import json
import ./game { Game }
import ./journal { Journal }
import ./plans { first_plan }
import ./sample_games { arch_plan, idle_until, won_in }
import ./sites { Slot }

// What the page would have saved after these games, the last of which is open.
pub fn save_of(games: [Game]) -> Text {
  var notes = Journal()
  for play in games { notes.note(play, notes.open(play.site.slot())) }
  json.encode(notes)
}

// Arch, wild at day 2, beside The Gateway at day 3 and a record for each of two plans.
pub fn save_of_arch_plan() -> Text {
  save_of([
    won_in(:planned(first_plan), 17),
    won_in(:planned(arch_plan), 9),
    idle_until(:gateway, 3),
    idle_until(:planned(arch_plan), 2),
  ])
}

// The saves below are spelled out by hand, in the form that the page has always written, so they
// don't follow a change to the journal. Each was last played in The Gateway, and has a record of
// 3 days in First Shade.
fn spelled_out(games: [Game], text_of: fn(Game) -> Text) -> Text {
  entries = games.map(play => "[\"{play.site.slot().name}\",{text_of(play)}]")
  `{"last_site":"gateway","games":[` + entries.join(",") + `],"records":[["shade",3]]}`
}

// A save with `text` in place of one grove's game.
pub fn save_with(games: [Game], slot: Slot, text: Str) -> Text {
  spelled_out(games, play => if play.site.slot() == slot { Text(text) } else { json.encode(play) })
}

fn three_games() -> List<Game> {
  [idle_until(:shade, 4), idle_until(:gateway, 3), idle_until(:noon, 2)]
}

// An undamaged save of the first three groves, from before My Skyline.
pub fn old_save() -> Text { spelled_out(three_games(), play => json.encode(play)) }

// That save, with a piece of one grove's text replaced.
pub fn edited(slot: Slot, was: Str, now: Str) -> Text {
  games = three_games()
  text = json.encode(games[Int(slot)])
  expect text.contains(was)
  save_with(games, slot, text.replace(was, now))
}
