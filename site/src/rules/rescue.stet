// Reading a save's text, and rescuing all that can be of one that's damaged.
part of journal

// A saved journal whose games are still text, so that each can be read by itself.
data HalfReadSave {
  last_slot: Slot = :shade,
  games: Map<Slot, json.RawJson> = Map(),
  records: Map<Site, Day> = Map(),
  losses: Losses = Losses {},
}

HalfReadSave is Json { last_slot as "last_site" }

// A save that has no damage.
pub fn intact(text: Str) -> Journal? {
  whole = try json.try_decode<Journal>(text)
  if whole.games.all((slot, play) => is_sound(play, slot)) { whole } else { none }
}

// All that can be read of a save.
pub fn from_text(text: Str) -> Journal {
  if intact(text) is some(whole) { return whole }
  half_read = json.try_decode<HalfReadSave>(text)
    else json.try_decode<HalfReadSave>(without_garbled_games(text))
    else return Journal { losses: Losses { is_total: true } }
  half_read.mended()
}

fn HalfReadSave.game(self, slot: Slot) -> Game? {
  play = try json.try_decode<Game>((try @games.get(slot)).text())
  if is_sound(play, slot) { play } else { none }
}

// A damaged My Skyline starts again with its plan, unless that's damaged too.
fn HalfReadSave.restarted(self) -> Game? {
  claim if result is some(play) {
    play.site.slot() == :my_skyline and play.day == 1 and play.won_on is none
  }

  site = Site.planned(try salvage_plan((try @games.get(:my_skyline)).text()))
  if site.is_allowed() { Game(site) } else { none }
}

// The plan in a game's text. It's found by its own fields, since the rest may not even be JSON.
fn salvage_plan(saved: Str) -> Plan? {
  (_, some(rest)) = saved.cut_text(`"row"`) else return none
  (row, some(after)) = rest.cut_text(`"mark"`) else return none
  (mark, some(_)) = after.cut('}') else return none
  json.try_decode<Plan>("\{\"row\"{row}\"mark\"{mark}}")
}

fn HalfReadSave.mended(self) -> Journal {
  // Damage to a grove costs no record and no other grove.
  claim result.records == @records and result.last_slot == @last_slot
  claim every slot: Slot {
    result.games.get(slot)
      == if slot == :my_skyline and @game(slot) is none { @restarted() } else { @game(slot) }
  }

  // No grove starts again without a word, and none is named that didn't.
  claim result.losses.is_total == @losses.is_total
  claim every slot: Slot {
    result.losses.groves.has(slot)
      == (@losses.groves.has(slot) or (@games.has(slot) and @game(slot) is none))
  }

  var games = Map<Slot, Game>()
  for slot in Slot.all {
    if @game(slot) is some(play) { games[slot] = play }
  }

  groves =
    Slot.all.filter(slot => @losses.groves.has(slot) or (@games.has(slot) and not games.has(slot)))
  if not games.has(:my_skyline) and @restarted() is some(play) { games[:my_skyline] = play }
  Journal { last_slot: @last_slot, games, records: @records, losses: Losses { ..@losses, groves } }
}

// The text with just the plan, or a null, for each game that isn't even JSON. Such a game's own
// brackets can't be trusted, so its ends are found by what the page writes on either side of it.
fn without_garbled_games(text: Str) -> Text {
  (games, some(_)) = text.cut_text(`]],"records":`) else return text
  openings = Slot.all.map(slot => "[\"{slot.name}\",")
  var mended = Text(text)
  for opening in openings {
    (_, some(rest)) = games.cut_text(opening) else continue
    saved = rest[..openings.filter_map(next => rest.find_bytes("],{next}")).min() else rest.size]
    if json.try_decode<json.RawJson>(saved) is none {
      mended = mended.replace("{opening}{saved}]", "{opening}{json.encode(salvage_plan(saved))}]")
    }
  }

  mended
}
