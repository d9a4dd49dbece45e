import json
import ./keeper
import ./plans { first_plan }
import ./sample_games { forged, idle_until, played_to_win, umbrella_after, umbrella_at, won_in }

// A game of the first grove that's won after some days of neglect.
fn won_after(idle_days: Int) -> Game { played_to_win(idle_until(:shade, idle_days + 1)) }

test "the quickest win is the record, whichever came first" {
  (quick, slow) = (won_after(0), won_after(2))
  expect quick.day < slow.day
  var journal = Journal {}
  for play in [slow, quick, slow, Game(:shade)] { journal.note(play, journal.open(:shade)) }
  expect journal.records.get(:shade) == quick.day and journal.records.size == 1
}

test "each grove is picked up where it was left" {
  var play = Game(:gateway)
  keeper.play_day(edit play)
  var journal = Journal {}
  journal.note(play, Game(:gateway))
  journal.note(Game(:noon), Game(:noon))
  expect journal.open(:gateway) == play and journal.open(:skyline) == Game(:skyline)
  expect journal.last_slot == :noon
}

test "a game that another tab has overtaken isn't kept, though its win counts" {
  var ahead = Game(:shade)
  keeper.play_day(edit ahead)
  var journal = Journal {}
  journal.note(ahead, Game(:shade))
  journal.note(won_after(0), Game(:shade))
  expect journal.open(:shade) == ahead and journal.records.get(:shade) == 3
}

test "a saved game of other trees is set aside" {
  var journal = Journal {}
  journal.note(forged(Game(:shade), `"shade"`, `"gateway"`), Game(:gateway))
  expect journal.open(:gateway) == Game(:gateway)

  // It doesn't stand in the way of the next save.
  var play = Game(:gateway)
  play.move_lure(:water, 900)
  journal.note(play, Game(:gateway))
  expect journal.open(:gateway) == play
}

test "a saved game whose leaves don't add up can't be read" {
  text = json.encode(Game(:shade)).replace(`"digested":0`, `"digested":1`)
  expect json.try_decode<Game>(text) is none
}

test "a saved game that hasn't one giraffe of each size can't be read" {
  text = json.encode(Game(:shade)).replace(`"member":"calf"`, `"member":"tall"`)
  expect json.try_decode<Game>(text) is none
}

test "plans that differ in a piece, their order, a width or their mark have their own records" {
  plan = Plan { row: [:own([40; 5]), :wild, :umbrella], mark: 75 }
  sites = [
    plan,
    Plan { ..plan, mark: 80 },
    Plan { ..plan, row: [:own([40, 40, 40, 40, 60]), :wild, :umbrella] },
    Plan { ..plan, row: [:own([40; 5]), :umbrella, :wild] },
    Plan { ..plan, row: [:hourglass, :wild, :umbrella] },
    first_plan,
  ].map(each_plan => Site.planned(each_plan))

  var journal = Journal()
  for i, site in sites {
    journal.note(won_in(site, 20 - i), journal.open(:my_skyline))
  }

  read = from_text(json.encode(journal))
  expect sites.map(site => read.records.get(site)) == [20, 19, 18, 17, 16, 15]
  expect read.records.size == 6 and read.site_in(:my_skyline) == :planned(first_plan)
}

test "a won game whose mark is changed reads back, and its record stays with the old mark" {
  won = umbrella_after(3, 85)
  var changed = copy won
  changed.change_mark(umbrella_at(each(80, 100)))
  var journal = Journal()
  for play in [won, changed] { journal.note(play, won) }
  read = from_text(json.encode(journal))
  expect read.open(:my_skyline) == changed and read.losses == Losses {}
  expect read.records.size == 1 and read.records.get(won.site) == 3
}
