// What's kept between visits: each grove as it last stood, and the fewest days it has been won in.
import json { Json }
import ./game { Day, Game }
import ./sites { Site }

pub data Journal {
  last_site: Site = :shade,
  games: Map<Site, Game> = Map(),
  records: Map<Site, Day> = Map(),
}

pub Journal is Json

pub fn Journal.note(edit self, play: Game) {
  // A record is never lost or made worse, even by starting a grove over.
  claim every site, days in old @records { @records.get(site) is some(now) and now <= days }

  @last_site = play.site
  @games[play.site] = play
  days = play.won_on else return
  @records[play.site] = min(days, @records.get(play.site) else days)
}

// The game to carry on with at a site, which is a new one unless the saved one fits its trees.
pub fn Journal.open(self, site: Site) -> Game {
  fresh = Game(site)
  saved = @games.get(site) else return fresh
  fits = saved.site == site and saved.is_waiting() and layout(saved) == layout(fresh)
  if fits { saved } else { fresh }
}

fn layout(play: Game) -> List<(Int, Int)> {
  play.grove.twigs.map(twig => (Int(twig.x), Int(twig.y)))
}
