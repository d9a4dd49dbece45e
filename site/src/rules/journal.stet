// What's kept between visits: each grove as it last stood, and the fewest days it has been won in.
import json { Json }
import ./game { Day, Game }
import ./plans { Plan }
import ./sites { Site, Slot }
import ./twig { Twig }

// What damage to a save has cost: the groves that had to start again, or all that it held.
pub data Losses { groves: List<Slot> = [], is_total: Bool = false }
pub Losses is Json

pub fn Losses.has(self, slot: Slot) -> Bool { @is_total or @groves.has(slot) }

pub type Journal {
  pub readonly last_site: Slot = :shade,
  games: Map<Slot, Game> = Map(),
  pub readonly records: Map<Site, Day> = Map(),
  // These are saved too, so that a reload doesn't take the notice away.
  pub readonly losses: Losses = Losses {},
}
  // A record is never lost or made worse, even by starting a grove over.
  claim every pub method {
    every site, days in old @records { @records.get(site) is some(now) and now <= days }
  }

  // Only the player ends the notice.
  claim every pub method except [dismiss_losses] { @losses == old @losses }

pub Journal is Json

pub fn Journal.new() -> Journal { Journal {} }

// `seen` is the grove's game as the caller last read or noted it.
pub fn Journal.note(edit self, play: Game, seen: Game) {
  // Every win counts toward its grove's record, and a record only ever comes from a win there.
  claim if play.won_on is some(days) { @records.get(play.site) is some(best) and best <= days }
  claim every site, days in @records {
    (old @records).get(site) == days or (site == play.site and play.won_on == days)
  }

  // Nobody replaces a game that they haven't seen. Short of that the game is kept, and no other
  // grove's is touched.
  claim if (old self).find(play.site.slot()) is some(kept) and kept != seen {
    @games == old @games
  } else {
    @games.get(play.site.slot()) == play
  }

  claim @last_site == play.site.slot()
  claim every other: Slot {
    other == play.site.slot() or @games.get(other) == (old @games).get(other)
  }

  slot = play.site.slot()
  is_overtaken = @find(slot) is some(kept) and kept != seen
  if not is_overtaken { @games[slot] = play }
  @last_site = slot
  days = play.won_on else return
  @records[play.site] = min(days, @records.get(play.site) else days)
}

pub fn Journal.dismiss_losses(edit self) {
  claim identical(self, Journal { ..old self, losses: Losses {} })

  @losses = Losses {}
}

// The game that's kept in a slot, unless it can't be carried on with.
pub fn Journal.find(self, slot: Slot) -> Game? {
  // A game that can be carried on with is never passed over.
  claim match @games.get(slot) {
    some(kept)
      if kept.site.slot() == slot
        and kept.site.is_allowed()
        and kept.phase is :dawn | :triumph | :dusk => result
          == if layout(kept) == layout(Game(kept.site)) and can_go_on(kept) {
            some(kept)
          } else {
            none
          }
    else => result is none
  }

  saved = try @games.get(slot)
  if is_sound(saved, slot) { saved } else { none }
}

// The site that a slot is planted with, whose record is the one to beat there.
pub fn Journal.site_in(self, slot: Slot) -> Site { @games.get(slot)?.site else slot.first_site() }

// The game to carry on with in a slot.
pub fn Journal.open(self, slot: Slot) -> Game {
  // It's never another grove's game, or one that's in the middle of a day.
  claim result.site.slot() == slot and result.phase is :dawn | :triumph | :dusk
  claim if @find(slot) is some(kept) { result == kept }

  // No save can plant a plan that isn't allowed.
  claim result.site.is_allowed()

  @find(slot) else Game(slot.first_site())
}

// The game that a tab which is in this slot has to carry on with: the saved one, or a new one if
// that was damaged. It's none if nothing has been saved there.
pub fn Journal.latest(self, slot: Slot) -> Game? {
  if @find(slot) is some(kept) { return kept }
  if @losses.has(slot) { @open(slot) } else { none }
}

// What a tab holds while its saves are failing: the journal that it last found in storage, and that
// journal with all that the tab has done since.
pub data Backlog { stored: Journal, wanted: Journal }

// A backlog with nothing waiting to be saved.
pub fn Backlog.new(stored: Journal) -> Backlog { Backlog { stored, wanted: stored } }

// The same backlog, on top of what's in storage now.
pub fn Backlog.on_top_of(self, newest: Journal) -> Backlog {
  claim result.stored == newest and result.wanted.last_site == @wanted.last_site

  // A game that another tab has saved meanwhile is never replaced.
  claim every slot: Slot {
    if newest.find(slot) is some(theirs) and theirs != @stored.open(slot) {
      result.wanted.games.get(slot) == theirs
    }
  }

  // Every other game of this tab's is kept, short of damage, and none comes from anywhere else.
  claim every slot: Slot {
    is_untouched = match newest.find(slot) {
      some(theirs) => theirs == @stored.open(slot)
      none => not newest.losses.has(slot) or @stored.find(slot) is none
    }

    kept = result.wanted.games.get(slot)
    if is_untouched and @wanted.games.has(slot) {
      kept == @wanted.games.get(slot)
    } else {
      kept == @wanted.games.get(slot) or kept == newest.games.get(slot)
    }
  }

  // Neither side loses a record, even with its game, and none is made up.
  claim every site, days in @wanted.records {
    result.wanted.records.get(site) is some(best) and best <= days
  }

  claim every site, days in newest.records {
    result.wanted.records.get(site) is some(best) and best <= days
  }

  claim every site, days in result.wanted.records {
    @wanted.records.get(site) == days or newest.records.get(site) == days
  }

  // A notice that this tab has dismissed stays away, unless it has changed.
  claim result.wanted.losses
    == if newest.losses == @stored.losses { @wanted.losses } else { newest.losses }

  var games = copy newest.games, records = copy newest.records
  for slot in Slot.all {
    is_overtaken = newest.latest(slot) is some(theirs) and theirs != @stored.open(slot)
    if not is_overtaken and @wanted.games.get(slot) is some(ours) { games[slot] = ours }
  }

  for site, days in @wanted.records { records[site] = min(days, records.get(site) else days) }
  losses = if newest.losses == @stored.losses { @wanted.losses } else { newest.losses }
  Backlog {
    stored: newest,
    wanted: Journal { last_site: @wanted.last_site, games, records, losses },
  }
}

// Reading a game has already checked its types' ranges and claims, such as where the lures are.
fn is_sound(play: Game, slot: Slot) -> Bool {
  play.site.slot() == slot
    and play.site.is_allowed()
    and play.is_waiting()
    and layout(play) == layout(Game(play.site))
    and can_go_on(play)
}

// What each twig keeps for life.
fn layout(play: Game) -> List<Twig> {
  play.grove.twigs.map(twig => Twig {
    tree: twig.tree,
    branch: twig.branch,
    is_wild: twig.is_wild,
    x: twig.x,
    y: twig.y,
    sweetness: twig.sweetness,
  })
}

// No count is anywhere near overflowing, and no giraffe is stretching to a twig that isn't there.
fn can_go_on(play: Game) -> Bool {
  [Int(play.day), play.grove.digested, play.grove.grown].all(count => Size.of(count) is not none)
    and play.herd.all(animal => match animal.activity {
      :stretching(twig, _) => 0 <= twig < play.grove.twigs.size
      else => true
    })
}

// A saved journal whose games are still text, so that each can be read by itself.
data Pages {
  last_site: Slot = :shade,
  games: Map<Slot, json.RawJson> = Map(),
  records: Map<Site, Day> = Map(),
  losses: Losses = Losses {},
}

Pages is Json

// A save that has no damage.
pub fn intact(text: Str) -> Journal? {
  whole = try json.try_decode<Journal>(text)
  if whole.games.all((slot, play) => is_sound(play, slot)) { whole } else { none }
}

// All that can be read of a save.
pub fn from_text(text: Str) -> Journal {
  if intact(text) is some(whole) { return whole }
  pages = json.try_decode<Pages>(text)
    else json.try_decode<Pages>(without_garbled_games(text))
    else return Journal { losses: Losses { is_total: true } }
  pages.mended()
}

fn Pages.game(self, slot: Slot) -> Game? {
  play = try json.try_decode<Game>((try @games.get(slot)).text())
  if is_sound(play, slot) { play } else { none }
}

// A damaged My Skyline starts again with its plan, unless that's damaged too.
fn Pages.restarted(self) -> Game? {
  claim if result is some(play) {
    play.site.slot() == :my_skyline and play.day == 1 and play.won_on is none
  }

  site = Site.planned(try plan_in((try @games.get(:my_skyline)).text()))
  if site.is_allowed() { Game(site) } else { none }
}

// The plan in a game's text. It's found by its own fields, since the rest may not even be JSON.
fn plan_in(saved: Str) -> Plan? {
  (_, some(rest)) = saved.cut_text(`"row"`) else return none
  (row, some(after)) = rest.cut_text(`"mark"`) else return none
  (mark, some(_)) = after.cut('}') else return none
  json.try_decode<Plan>("\{\"row\"{row}\"mark\"{mark}}")
}

fn Pages.mended(self) -> Journal {
  // Damage to a grove costs no record and no other grove.
  claim result.records == @records and result.last_site == @last_site
  claim every slot: Slot {
    result.games.get(slot)
      == if slot == :my_skyline and @game(slot) is none { @restarted() } else { @game(slot) }
  }

  // No grove starts again without a word, and none is named that didn't.
  claim result.losses.is_total == @losses.is_total
  claim every slot: Slot {
    result.losses.groves.has(slot)
      == (@losses.groves.has(slot) or (@games.has(slot) and @game(slot) is none))
  }

  var games = Map<Slot, Game>()
  for slot in Slot.all {
    if @game(slot) is some(play) { games[slot] = play }
  }

  groves =
    Slot.all.filter(slot => @losses.groves.has(slot) or (@games.has(slot) and not games.has(slot)))
  if not games.has(:my_skyline) and @restarted() is some(play) { games[:my_skyline] = play }
  Journal { last_site: @last_site, games, records: @records, losses: Losses { ..@losses, groves } }
}

// The text with just the plan, or a null, for each game that isn't even JSON. Such a game's own
// brackets can't be trusted, so its ends are found by what the page writes on either side of it.
fn without_garbled_games(text: Str) -> Text {
  (games, some(_)) = text.cut_text(`]],"records":`) else return text
  openings = Slot.all.map(slot => "[\"{slot.name}\",")
  var mended = Text(text)
  for opening in openings {
    (_, some(rest)) = games.cut_text(opening) else continue
    saved = rest[..openings.filter_map(next => rest.find_bytes("],{next}")).min() else rest.size]
    if json.try_decode<json.RawJson>(saved) is none {
      mended = mended.replace("{opening}{saved}]", "{opening}{json.encode(plan_in(saved))}]")
    }
  }

  mended
}
