// What's kept between visits: each grove as it last stood, and the fewest days it has been won in.
import json { Json }
import ./game { Day, Game }
import ./sites { Site }

pub type Journal {
  pub readonly last_site: Site = :shade,
  games: Map<Site, Game> = Map(),
  pub readonly records: Map<Site, Day> = Map(),
}
  // A record is never lost or made worse, even by starting a grove over.
  claim every pub method {
    every site, days in old @records { @records.get(site) is some(now) and now <= days }
  }

pub Journal is Json

pub fn Journal.new() -> Journal { Journal {} }

pub fn Journal.note(edit self, play: Game) {
  // Every win counts toward its grove's record, and a record only ever comes from a win there.
  claim if play.won_on is some(days) { @records.get(play.site) is some(best) and best <= days }
  claim every site, days in @records {
    (old @records).get(site) == days or (site == play.site and play.won_on == days)
  }

  // The game is kept, and no other grove's is touched.
  claim @last_site == play.site and @games.get(play.site) == play
  claim every site: Site {
    site == play.site or @games.get(site) == (old @games).get(site)
  }

  @last_site = play.site
  @games[play.site] = play
  days = play.won_on else return
  @records[play.site] = min(days, @records.get(play.site) else days)
}

// The game to carry on with at a site, which is a new one unless the saved one fits its trees.
pub fn Journal.open(self, site: Site) -> Game {
  // It's never another grove's game, or one that's in the middle of a day.
  claim result.site == site and result.phase is :dawn | :triumph

  fresh = Game(site)
  saved = @games.get(site) else return fresh
  fits = saved.site == site and saved.is_waiting() and layout(saved) == layout(fresh)
  if fits { saved } else { fresh }
}

fn layout(play: Game) -> List<(Int, Int)> {
  play.grove.twigs.map(twig => (Int(twig.x), Int(twig.y)))
}
