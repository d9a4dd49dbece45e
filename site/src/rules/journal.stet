// What's kept between visits: each grove as it last stood, and the fewest days it has been won in.
import json { Json }
import ./game { Day, Game }
import ./plans { Plan }
import ./sites { Site, Slot }
import ./twig { Twig }

// These build journals too, and so need its private fields.
part backlog, rescue

// What damage to a save has cost: the groves that had to start again, or all that it held.
pub data Losses { groves: List<Slot> = [], is_total: Bool = false }
pub Losses is Json

pub fn Losses.has(self, slot: Slot) -> Bool { @is_total or @groves.has(slot) }

pub type Journal {
  pub readonly last_slot: Slot = :shade,
  games: Map<Slot, Game> = Map(),
  pub readonly records: Map<Site, Day> = Map(),
  // These are saved too, so that a reload doesn't take the notice away.
  pub readonly losses: Losses = Losses {},
}
  // A record is never lost or made worse, even by starting a grove over.
  claim every pub method {
    every site, days in old @records { @records.get(site) is some(now) and now <= days }
  }

  // Only the player ends the notice.
  claim every pub method except [dismiss_losses] { @losses == old @losses }

// Saves have had that name since before there were slots.
pub Journal is Json { last_slot as "last_site" }

pub fn Journal.new() -> Journal { Journal {} }

// `seen` is the grove's game as the caller last read or noted it.
pub fn Journal.note(edit self, play: Game, seen: Game) {
  // Every win counts toward its grove's record, and a record only ever comes from a win there.
  claim if play.won_on is some(days) { @records.get(play.site) is some(best) and best <= days }
  claim every site, days in @records {
    (old @records).get(site) == days or (site == play.site and play.won_on == days)
  }

  // Nobody replaces a game that they haven't seen. Short of that the game is kept, and no other
  // grove's is touched.
  claim if (old self).find(play.site.slot()) is some(kept) and kept != seen {
    @games == old @games
  } else {
    @games.get(play.site.slot()) == play
  }

  claim @last_slot == play.site.slot()
  claim every other: Slot {
    other == play.site.slot() or @games.get(other) == (old @games).get(other)
  }

  slot = play.site.slot()

  // `find` is slow, since it plants the grove to check it, and the usual save needn't ask.
  is_overtaken = @games.get(slot) != seen and @find(slot) is not none
  if not is_overtaken { @games[slot] = play }
  @last_slot = slot
  days = play.won_on else return
  @records[play.site] = min(days, @records.get(play.site) else days)
}

pub fn Journal.dismiss_losses(edit self) {
  claim identical(self, Journal { ..old self, losses: Losses {} })

  @losses = Losses {}
}

// The game that's kept in a slot, unless it can't be carried on with.
pub fn Journal.find(self, slot: Slot) -> Game? {
  // A game that can be carried on with is never passed over.
  claim match @games.get(slot) {
    some(kept)
      if kept.site.slot() == slot
        and kept.site.is_allowed()
        and kept.phase is :dawn | :triumph | :dusk => result
          == if layout(kept) == layout(Game(kept.site)) and can_go_on(kept) {
            some(kept)
          } else {
            none
          }
    else => result is none
  }

  saved = try @games.get(slot)
  if is_sound(saved, slot) { saved } else { none }
}

// The site that a slot is planted with, whose record is the one to beat there.
pub fn Journal.site_in(self, slot: Slot) -> Site { @games.get(slot)?.site else slot.first_site() }

// The game to carry on with in a slot.
pub fn Journal.open(self, slot: Slot) -> Game {
  // It's never another grove's game, or one that's in the middle of a day.
  claim result.site.slot() == slot and result.phase is :dawn | :triumph | :dusk
  claim if @find(slot) is some(kept) { result == kept }

  // No save can plant a plan that isn't allowed.
  claim result.site.is_allowed()

  @find(slot) else Game(slot.first_site())
}

// The game that a tab which is in this slot has to carry on with: the saved one, or a new one if
// that was damaged. It's none if nothing has been saved there.
pub fn Journal.latest(self, slot: Slot) -> Game? {
  if @find(slot) is some(kept) { return kept }
  if @losses.has(slot) { @open(slot) } else { none }
}

// Reading a game has already checked its types' ranges and claims, such as where the lures are.
fn is_sound(play: Game, slot: Slot) -> Bool {
  play.site.slot() == slot
    and play.site.is_allowed()
    and play.is_waiting()
    and layout(play) == layout(Game(play.site))
    and can_go_on(play)
}

// What each twig keeps for life.
fn layout(play: Game) -> List<Twig> {
  play.grove.twigs.map(twig => Twig {
    tree: twig.tree,
    branch: twig.branch,
    is_wild: twig.is_wild,
    x: twig.x,
    y: twig.y,
    sweetness: twig.sweetness,
  })
}

// No count is anywhere near overflowing, and no giraffe is stretching to a twig that isn't there.
fn can_go_on(play: Game) -> Bool {
  [Int(play.day), play.grove.digested, play.grove.grown].all(count => Size.of(count) is not none)
    and play.herd.all(animal => match animal.activity {
      :stretching(twig, _) => 0 <= twig < play.grove.twigs.size
      else => true
    })
}
