import codec
import json
import random
import sha256
import ./keeper
import ./plans { Piece, Plan, first_plan }
import ./referee { Referee }
import ./sample_games { umbrella_after, umbrella_at }
import ./sites { Slot }
import ./some_plans { drawn_plan }
import ./twig { Twig }

test "each giraffe has the salt to itself on every third day" {
  expect [1, 2, 3, 4].map(day => Member.all.filter(member => craving(member, day) == :salt))
    == [[:tall], [:middling], [:calf], [:tall]]
}

test "nothing happens at dawn until the player carries on" {
  var play = Game(:shade)
  for _ in 0..100 { _ = play.tick() }
  expect play == Game(:shade)
}

test "a day on which the calf is fed raises its reach" {
  var play = Game(:shade)
  keeper.play_day(edit play)
  expect play.day == 2 and play.growth == 1 and play.grove.digested == 16 + 12 + 8
  expect play.herd.all(animal => not animal.is_hungry)
}

test "a calf that's led back and forth all day goes hungry, and doesn't grow" {
  var play = Game(:shade)
  play.carry_on()
  while play.phase is :day(elapsed) {
    play.move_lure(:water, if elapsed / 40 % 2 == 0 { 0 } else { 2400 })
    _ = play.tick()
  }

  expect play.growth == 0
  expect play.herd.map(animal => animal.is_hungry) == [false, true, true]
}

// The umbrella's leaves are too bitter to touch, so only the wild trees can feed the herd.
fn finished_umbrella(has_fodder: Bool) -> Game {
  plot = Site.shade.plots()[0]
  twigs = Site.shade.plant().filter(twig => if twig.is_wild { has_fodder } else { true })
  trimmed = twigs.map(twig => {
    if twig.is_wild { return twig }
    Twig { ..twig, clusters: if plot.is_stray(twig) { 0 } else { 1 }, bitterness: 9 }
  })

  Game { ..Game(:shade), grove: Grove(trimmed) }
}

test "a finished skyline wins only if everyone is fed" {
  has_fodder = each(true, false)
  var play = finished_umbrella(has_fodder)
  keeper.play_until_dusk(edit play)
  expect play.is_sculpted()
  expect (play.won_on == 1) == has_fodder
}

test "a win comes on any day, but only once" {
  day = each(1, 21, 100_000)
  var play = Game { ..finished_umbrella(has_fodder: true), day }
  var replay = Game { ..play, won_on: 1 }
  keeper.play_until_dusk(edit play)
  keeper.play_until_dusk(edit replay)
  expect play.phase == :triumph and play.won_on == day
  expect replay.is_sculpted() and replay.phase == :night(0) and replay.won_on == 1
}

test "one unfinished shape, or one giraffe that's a cluster short, is enough to stop a win" {
  // In each of these, 3 stands for none.
  (neglected, short) = (each(0..=3), each(0..=3))
  plots = Site.skyline.plots()
  twigs = Site.skyline.plant().map(twig => {
    is_trimmed = plots.any(plot => plot.is_stray(twig) and plot != plots.get(neglected))
    Twig { ..twig, clusters: if is_trimmed { 0 } else { 1 } }
  })

  // The meals come from a bush outside the grove, with each twig on a branch of its own.
  var eaten = Grove(twigs + List.filled_by(36, branch => Twig { tree: 9, branch, x: -800, y: 300 }))
  reach = Neck { stand: Stand { x: -1000, facing: :right }, shoulder: 300, length: 200 }
  for member in Member.all {
    for _ in 0..member.meal - (if Int(member) == short { 1 } else { 0 }) {
      expect eaten.bite(member, reach) is not none
    }
  }

  var play = Game { ..Game(:skyline), grove: eaten, phase: :day(day_ticks) }
  _ = play.tick()
  expect play.phase == if neglected == 3 and short == 3 { Phase.triumph } else { Phase.night(0) }
}

test "the night after a win is like any other" {
  var play = finished_umbrella(has_fodder: true)
  keeper.play_until_dusk(edit play)
  expect play.phase == :triumph and play.growth == 0
  keeper.play_day(edit play)
  expect play.phase == :dawn and play.day == 2 and play.growth == 1 and play.won_on == 1
  expect play.grove.meals.total() == 0 and play.grove.digested == 16 + 12 + 8
  expect play.herd.all(animal => animal.activity == :idle and not animal.has_sipped)
}

test "a game that's left at any time of night settles to the dawn that it would have reached" {
  var play = Game(:shade)
  keeper.play_until_dusk(edit play)
  var left = List<Game?>()
  while not play.is_waiting() {
    left.push(play.settled())
    _ = play.tick()
  }

  expect left.size > 1 and left.all(kept => kept == play)
}

test "every grove can be won by a player who only moves the lures at dawn" {
  set_time_limit(120s)
  var play = Game(each(Slot.all).first_site())
  while play.phase != :triumph and play.day < 20 {
    keeper.place_lures(edit play)
    keeper.play_day(edit play)
  }

  expect play.phase == :triumph and play.won_on == play.day
}

test "a grove that's left to itself feeds the herd for a month, and sculpts nothing" {
  set_time_limit(120s)
  var play = Game(:shade)
  var short_meals = 0
  for _ in 0..30 {
    keeper.play_day(edit play)
    short_meals += play.herd.count(animal => animal.is_hungry)
  }

  expect short_meals <= 9 and play.growth == full_growth and play.won_on is none
}

test "whole games keep to the referee's rules, through the win and the nights after it" {
  set_time_limit(120s)
  var play = Game(each(Slot.all).first_site())
  var judge = Referee(play)
  while play.day <= 22 {
    if play.won_on is none { keeper.place_lures(edit play) }
    judge.watch_until_waiting(edit play)
  }

  seen = judge.seen
  expect play.won_on is not none and seen.grown_calf_bites > 0 and seen.shared_ticks > 0
  expect seen.lost_buds > 0 and seen.filled_holes > 0 and seen.crept_edges > 0
}

test "two weeks in a drawn plan keep to the referee's rules, and every dawn reads back" {
  set_time_limit(120s)
  var play = Game(:planned(drawn_plan(each(0..12))))
  var judge = Referee(play)
  while play.day <= 14 {
    keeper.place_lures(edit play)
    judge.watch_until_waiting(edit play)
    expect json.decode<Game>(json.encode(play)) == play
  }
}

// A grove that has been browsed for weeks, so that any of a night's rules may apply at once.
fn worn_grove(site: Site, seed: Int) -> Grove {
  var rng = random.new(seed)
  var twigs = site.plant()
  for edit twig in twigs {
    twig.has_bud = twig.is_wild or rng.below(3) > 0
    twig.clusters = if twig.has_bud { rng.below(4) } else { 0 }
    (twig.thorns, twig.bitterness, twig.rest) = (rng.below(4), rng.below(7), rng.below(14))
  }

  Grove(twigs)
}

// A lure that's moved by `move` usually ends up at an edge, so `place` gives a share of the width.
type Step = move(Lure, i16) | place(Lure, u8) | wait(u8) | finish_day

test "however the lures are moved, each bite is the tastiest in reach and is counted once" (
  slot: Slot,
  plan_seed: u16,
  growth: Growth,
  wear: u8?,
  steps: [Step; 8],
) {
  set_time_limit(120s)
  site = if slot == :my_skyline { Site.planned(drawn_plan(plan_seed)) } else { slot.first_site() }
  var play = Game { ..Game(site), growth }
  if wear is some(seed) { play.grove = worn_grove(site, seed) }
  var judge = Referee(play)
  for step in steps {
    match step {
      :move(lure, x) => play.move_lure(lure, x)
      :place(lure, share) => play.move_lure(lure, Int(site.width()) * share / 255)
      :wait(ticks) => for _ in 0..ticks { judge.watch(edit play) }
      :finish_day => judge.watch_until_waiting(edit play)
    }
  }

  judge.watch_until_waiting(edit play)
}

test "a giraffe that keeps its patience eats by the lure that it craves, and not the other" {
  day = each(1, 2, 3)
  var play = Game { ..Game(:shade), day }
  var bites = 0
  play.carry_on()
  while play.phase is :day(_) {
    for bite in play.tick() {
      lure = if Int(bite.member) == day - 1 { 1800 } else { 630 }
      expect (play.herd[Int(bite.member)].stand.x - lure).abs() <= 80
      bites += 1
    }
  }

  expect bites == 36
}

test "a game reads back from its saved form" {
  var play = Game(:gateway)
  keeper.play_day(edit play)
  expect json.decode<Game>(json.encode(play)) == play
}

test "a giraffe's menu has what it could reach by shuffling at its lure, and would eat" {
  // Juma stands from 920 to 1080 and faces right, and his 250 cm neck starts 335 cm up.
  twigs = [
    Twig { x: 1330, y: 335 },
    Twig { x: 1331, y: 335 },
    Twig { x: 920, y: 585 },
    Twig { x: 919, y: 560 },
    Twig { x: 1200, y: 400, bitterness: 5 },
    Twig { x: 1200, y: 400, clusters: 0 },
  ]
  expect Game { ..Game(:shade), grove: Grove(twigs), salt: 1000 }.menu(:tall) == [0, 2]
}

// The start of a hash of the saved form, after the test player's first eight days.
fn fingerprint(site: Site) -> Text {
  var play = Game(site)
  for _ in 0..8 {
    keeper.place_lures(edit play)
    keeper.play_day(edit play)
  }

  codec.hex(sha256.sha256(json.encode(play))[..6])
}

test "the first four groves play, and are saved, just as they were before there were plans" {
  set_time_limit(120s)
  expect [Site.shade, Site.gateway, Site.noon, Site.skyline].map(fingerprint)
    == ["a6ffa0d9df65", "9bcd4e744c9f", "adfd132b4f3d", "766cf6220497"]
}

test "the first plan plays exactly as The Long Skyline does, to a win on day 17" {
  set_time_limit(120s)
  var long = Game(:skyline), mine = Game(:planned(first_plan))
  expect (mine.site.width(), mine.water, mine.salt) == (4200, 1340, 2890)
  while long.won_on is none {
    keeper.place_lures(edit long)
    for lure in Lure.all { mine.move_lure(lure, long.place_of(lure)) }
    keeper.play_day(edit long)
    keeper.play_day(edit mine)
    expect Game { ..mine, site: :skyline } == long
  }

  expect mine.won_on == 17
}

test "a plan's lures start by its first and last wild trees, and stop short of its edges" {
  (row, width, water, salt) = each<(List<Piece>, Int, Int, Int)>(
    ([:wild, :umbrella], 2400, 1040, 670),
    ([:arch, :wild], 2400, 2000, 1630),
    (List.filled(5, Piece.umbrella) + [Piece.wild], 4440, 4220, 3850),
  )
  var play = Game(:planned(Plan { row, mark: 75 }))
  expect (play.site.width(), play.water, play.salt) == (width, water, salt)
  play.move_lure(:water, 9000)
  expect play.water == width - 120
}

test "only the same row with another mark changes a game's plan" {
  (site, plan) = each<(Site, Plan)>(
    (:planned(umbrella_at(85)), umbrella_at(85)),
    (:planned(umbrella_at(85)), Plan { row: [:umbrella, :wild], mark: 90 }),
    (
      :planned(Plan { row: [:wild, :own([40; 5])], mark: 85 }),
      Plan { row: [:wild, :own([40, 40, 40, 40, 60])], mark: 90 },
    ),
    (:skyline, Plan { ..first_plan, mark: 90 }),
  )
  var play = Game(site)
  play.change_mark(plan)
  expect play == Game(site)
}

test "a dusk that won is judged again by a new mark, and still has its whole night" {
  mark = each(80, 90)
  var play = umbrella_after(3, 85)
  expect play.phase == :triumph
  play.change_mark(umbrella_at(mark))
  expect play.phase == :dusk and play.day == 3 and play.won_on is none and play.settled() == play
  keeper.play_day(edit play)
  expect play == umbrella_after(3, mark)
  expect (play.won_on, play.day) == if mark == 80 { (some(3), 3) } else { (none, 4) }
}

test "a game that was won days ago has to be won again at a new mark, and can be" {
  var play = umbrella_after(2, 70)
  keeper.play_day(edit play)
  expect play.won_on == 2 and play.day == 3
  play.change_mark(umbrella_at(85))
  expect play.won_on is none and play.phase == :dawn
  keeper.play_day(edit play)
  expect play.won_on == 3 and play.phase == :triumph
}

// Low marks are reached within days, so these changes come before, at and after wins.
test "the same moves give the same trees, whatever the mark is and whenever it's changed" {
  set_time_limit(120s)
  var changed_wins = 0
  for seed in 0..8 {
    var rng = random.new(seed)
    plan = if seed % 2 == 0 { umbrella_at(100) } else { drawn_plan(seed) }
    var steady = Game(:planned(plan)), changing = Game(:planned(Plan { ..plan, mark: 50 }))
    while steady.day <= 6 {
      if steady.phase == :dawn {
        keeper.place_lures(edit steady)
        for lure in Lure.all { changing.move_lure(lure, steady.place_of(lure)) }
      } else if rng.below(600) == 0 {
        x = rng.below(plan.width())
        steady.move_lure(:salt, x)
        changing.move_lure(:salt, x)
      }

      steady.carry_on()
      _ = steady.tick()
      if steady.phase == :triumph { steady.carry_on() }

      // A game that stops at dusk takes more steps to get as far.
      while changing.phase != steady.phase {
        if changing.phase == :triumph or rng.below(200) == 0 {
          if changing.phase == :triumph { changed_wins += 1 }
          changing.change_mark(Plan { ..plan, mark: 5 * rng.between(10, 20) })
        }

        if changing.is_waiting() { changing.carry_on() } else { _ = changing.tick() }
      }

      expect Game { ..changing, site: steady.site, won_on: steady.won_on } == steady
    }
  }

  expect changed_wins > 5
}
