// What's kept between visits: each grove as it last stood, and the fewest days it has been won in.
import json { Json }
import ./game { Day, Game }
import ./sites { Site }

pub type Journal {
  pub readonly last_site: Site = :shade,
  games: Map<Site, Game> = Map(),
  pub readonly records: Map<Site, Day> = Map(),
}
  // A record is never lost or made worse, even by starting a grove over.
  claim every pub method {
    every site, days in old @records { @records.get(site) is some(now) and now <= days }
  }

pub Journal is Json

pub fn Journal.new() -> Journal { Journal {} }

pub fn from_text(text: Str) -> Journal? { json.try_decode<Journal>(text) }

// `seen` is the grove's game as the caller last read or noted it.
pub fn Journal.note(edit self, play: Game, seen: Game) {
  // Every win counts toward its grove's record, and a record only ever comes from a win there.
  claim if play.won_on is some(days) { @records.get(play.site) is some(best) and best <= days }
  claim every site, days in @records {
    (old @records).get(site) == days or (site == play.site and play.won_on == days)
  }

  // Nobody replaces a game that they haven't seen. Short of that the game is kept, and no other
  // grove's is touched.
  claim if (old self).find(play.site) is some(kept) and kept != seen {
    @games == old @games
  } else {
    @games.get(play.site) == play
  }

  claim @last_site == play.site
  claim every site: Site {
    site == play.site or @games.get(site) == (old @games).get(site)
  }

  is_overtaken = @find(play.site) is some(kept) and kept != seen
  if not is_overtaken { @games[play.site] = play }
  @last_site = play.site
  days = play.won_on else return
  @records[play.site] = min(days, @records.get(play.site) else days)
}

// The game that's kept for a site, unless it doesn't fit the site's trees.
pub fn Journal.find(self, site: Site) -> Game? {
  // A game that can be carried on with is never passed over.
  claim match @games.get(site) {
    some(kept) if kept.site == site and kept.phase is :dawn | :triumph => result
      == if layout(kept) == layout(Game(site)) { some(kept) } else { none }
    else => result is none
  }

  saved = try @games.get(site)
  fits = saved.site == site and saved.is_waiting() and layout(saved) == layout(Game(site))
  if fits { saved } else { none }
}

// The game to carry on with at a site.
pub fn Journal.open(self, site: Site) -> Game {
  // It's never another grove's game, or one that's in the middle of a day.
  claim result.site == site and result.phase is :dawn | :triumph
  claim if @find(site) is some(kept) { result == kept }

  @find(site) else Game(site)
}

fn layout(play: Game) -> List<(Int, Int)> {
  play.grove.twigs.map(twig => (Int(twig.x), Int(twig.y)))
}
