import json
import ./keeper

// A game of the first grove that's won after some days of neglect.
fn won_after(idle_days: Int) -> Game {
  var play = Game(:shade)
  for _ in 0..idle_days { keeper.play_day(edit play) }
  while play.won_on is none {
    keeper.place_lures(edit play)
    keeper.play_day(edit play)
  }

  play
}

test "the quickest win is the record, whichever came first" {
  (quick, slow) = (won_after(0), won_after(2))
  expect quick.day < slow.day
  var journal = Journal {}
  for play in [slow, quick, slow, Game(:shade)] { journal.note(play, journal.open(:shade)) }
  expect journal.records.get(:shade) == quick.day and journal.records.size == 1
}

test "each grove is picked up where it was left" {
  var play = Game(:gateway)
  keeper.play_day(edit play)
  var journal = Journal {}
  journal.note(play, Game(:gateway))
  journal.note(Game(:noon), Game(:noon))
  expect journal.open(:gateway) == play and journal.open(:skyline) == Game(:skyline)
  expect journal.last_site == :noon
}

test "a game that another tab has overtaken isn't kept, though its win counts" {
  var ahead = Game(:shade)
  keeper.play_day(edit ahead)
  var journal = Journal {}
  journal.note(ahead, Game(:shade))
  journal.note(won_after(0), Game(:shade))
  expect journal.open(:shade) == ahead and journal.records.get(:shade) == 3
}

test "a saved game of other trees is set aside" {
  moved = json.encode(Game(:shade)).replace(`"shade"`, `"gateway"`)
  var journal = Journal {}
  journal.note(json.decode<Game>(moved), Game(:gateway))
  expect journal.open(:gateway) == Game(:gateway)

  // It doesn't stand in the way of the next save.
  var play = Game(:gateway)
  play.move_lure(:water, 900)
  journal.note(play, Game(:gateway))
  expect journal.open(:gateway) == play
}

test "a saved game whose leaves don't add up can't be read" {
  forged = json.encode(Game(:shade)).replace(`"digested":0`, `"digested":1`)
  expect json.try_decode<Game>(forged) is none
}

test "a saved game that hasn't one giraffe of each size can't be read" {
  forged = json.encode(Game(:shade)).replace(`"member":"calf"`, `"member":"tall"`)
  expect json.try_decode<Game>(forged) is none
}
