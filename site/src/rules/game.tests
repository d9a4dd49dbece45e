import json
import ./keeper
import ./twig { Twig }

test "each giraffe has the salt to itself on every third day" {
  expect [1, 2, 3, 4].map(day => Member.all.filter(member => craving(member, day) == :salt))
    == [[:tall], [:middling], [:calf], [:tall]]
}

test "nothing happens at dawn until the player carries on" {
  var play = Game(:shade)
  for _ in 0..100 { _ = play.tick() }
  expect play == Game(:shade)
}

test "a day on which the calf is fed raises its reach" {
  var play = Game(:shade)
  keeper.play_day(edit play)
  expect play.day == 2 and play.growth == 1 and play.grove.digested == 16 + 12 + 8
  expect play.herd.all(animal => not animal.is_hungry)
}

test "a calf that's led back and forth all day goes hungry, and doesn't grow" {
  var play = Game(:shade)
  play.carry_on()
  while play.phase is :day(elapsed) {
    play.move_lure(:water, if elapsed / 40 % 2 == 0 { 0 } else { 2400 })
    _ = play.tick()
  }

  expect play.growth == 0
  expect play.herd.map(animal => animal.is_hungry) == [false, true, true]
}

// The umbrella's leaves are too bitter to touch, so only the wild trees can feed the herd.
fn finished_umbrella(has_fodder: Bool) -> Game {
  plot = Site.shade.plots()[0]
  twigs = Site.shade.plant().filter(twig => if twig.is_wild { has_fodder } else { true })
  trimmed = twigs.map(twig => {
    if twig.is_wild { return twig }
    Twig { ..twig, clusters: if plot.is_stray(twig) { 0 } else { 1 }, bitterness: 9 }
  })

  Game { ..Game(:shade), grove: Grove(trimmed) }
}

test "a finished skyline wins only if everyone is fed" {
  has_fodder = each(true, false)
  var play = finished_umbrella(has_fodder)
  keeper.play_until_dusk(edit play)
  expect play.is_sculpted()
  expect (play.won_on == 1) == has_fodder
}

test "a win comes on any day, but only once" {
  day = each(1, 21, 100_000)
  var play = Game { ..finished_umbrella(has_fodder: true), day }
  var replay = Game { ..play, won_on: 1 }
  keeper.play_until_dusk(edit play)
  keeper.play_until_dusk(edit replay)
  expect play.phase == :triumph and play.won_on == day
  expect replay.is_sculpted() and replay.phase == :night(0) and replay.won_on == 1
}

test "one unfinished shape, or one giraffe that's a cluster short, is enough to stop a win" {
  // In each of these, 3 stands for none.
  (neglected, short) = (each(0..=3), each(0..=3))
  plots = Site.skyline.plots()
  twigs = Site.skyline.plant().map(twig => {
    is_trimmed = plots.any(plot => plot.is_stray(twig) and plot != plots.get(neglected))
    Twig { ..twig, clusters: if is_trimmed { 0 } else { 1 } }
  })

  // The meals come from a bush outside the grove, with each twig on a branch of its own.
  var eaten = Grove(twigs + List.filled_by(36, branch => Twig { tree: 9, branch, x: -800, y: 300 }))
  reach = Neck { stand: Stand { x: -1000, facing: :right }, shoulder: 300, length: 200 }
  for member in Member.all {
    for _ in 0..member.meal - (if Int(member) == short { 1 } else { 0 }) {
      expect eaten.bite(member, reach) is not none
    }
  }

  var play = Game { ..Game(:skyline), grove: eaten, phase: :day(day_ticks) }
  _ = play.tick()
  expect play.phase == if neglected == 3 and short == 3 { Phase.triumph } else { Phase.night(0) }
}

test "the night after a win is like any other" {
  var play = finished_umbrella(has_fodder: true)
  keeper.play_until_dusk(edit play)
  expect play.phase == :triumph and play.growth == 0
  keeper.play_day(edit play)
  expect play.phase == :dawn and play.day == 2 and play.growth == 1 and play.won_on == 1
  expect play.grove.meals.total() == 0 and play.grove.digested == 16 + 12 + 8
  expect play.herd.all(animal => animal.activity == :idle and not animal.has_sipped)
}

test "every grove can be won by a player who only moves the lures at dawn" {
  set_time_limit(120s)
  var play = Game(each(Site.all))
  while play.phase != :triumph and play.day < 20 {
    keeper.place_lures(edit play)
    keeper.play_day(edit play)
  }

  expect play.phase == :triumph and play.won_on == play.day
}

test "a grove that's left to itself feeds the herd for a month, and sculpts nothing" {
  set_time_limit(120s)
  var play = Game(:shade)
  var short_meals = 0
  for _ in 0..30 {
    keeper.play_day(edit play)
    short_meals += play.herd.count(animal => animal.is_hungry)
  }

  expect short_meals <= 9 and play.growth == full_growth and play.won_on is none
}

type Step = move(Lure, i16) | wait(u8)

test "however the lures are moved, each bite is the tastiest in reach and is counted once" (
  steps: [Step; 8],
) {
  set_time_limit(120s)
  var play = Game(:shade)
  for step in steps {
    match step {
      :move(lure, x) => play.move_lure(lure, x)
      :wait(ticks) => for _ in 0..ticks { check_tick(edit play) }
    }
  }
}

// This works out the reach in its own way, from the distance and the side.
fn could_reach(reach: Neck, twig: Twig) -> Bool {
  ahead = (twig.x - reach.stand.x) * reach.stand.facing.sign
  distance = F64(ahead * ahead + (twig.y - reach.shoulder).pow(2)).sqrt()
  is_high_enough = 3 * (reach.shoulder - twig.y) <= reach.length
  ahead >= 0 and is_high_enough and F64(reach.length * 3 / 5) <= distance <= F64(reach.length)
}

fn check_tick(edit play: Game) {
  play.carry_on()
  before = copy play.grove
  bites = play.tick()
  first = bites.first() else return
  expect foliage(play.grove.twigs) == foliage(before.twigs) - bites.size
  expect play.grove.meals.total() == before.meals.total() + bites.size

  reach = play.herd[Int(first.member)].neck(play.growth)
  offered = before.twigs.filter(twig => twig.clusters > 0 and could_reach(reach, twig))
  expect offered.has(before.twigs[first.twig])
  expect offered.map(twig => twig.taste(first.member)).max()
    == before.twigs[first.twig].taste(first.member)
}

test "a game reads back from its saved form" {
  var play = Game(:gateway)
  keeper.play_day(edit play)
  expect json.decode<Game>(json.encode(play)) == play
}

test "a giraffe's menu has what it could reach by shuffling at its lure, and would eat" {
  // Juma stands from 920 to 1080 and faces right, and his 250 cm neck starts 335 cm up.
  twigs = [
    Twig { x: 1330, y: 335 },
    Twig { x: 1331, y: 335 },
    Twig { x: 920, y: 585 },
    Twig { x: 919, y: 560 },
    Twig { x: 1200, y: 400, bitterness: 5 },
    Twig { x: 1200, y: 400, clusters: 0 },
  ]
  expect Game { ..Game(:shade), grove: Grove(twigs), salt: 1000 }.menu(:tall) == [0, 2]
}
