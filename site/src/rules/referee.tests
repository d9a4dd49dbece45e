// A referee, for tests. It keeps a grove of its own by the README's rules, worked out plainly and
// with none of the game's functions, and checks the game against that after every tick.
import ./game { Bite, Game }
import ./herd { Member }
import ./neck { Stand }
import ./twig { Twig }

// How often the rarer things have happened, so that a test can tell that it met them.
pub data Sightings {
  grown_calf_bites: Int = 0,
  shared_ticks: Int = 0,
  lost_buds: Int = 0,
  filled_holes: Int = 0,
  crept_edges: Int = 0,
}

pub type Referee {
  twigs: List<Twig>,
  growth: Int,
  meals: List<Int> = [0, 0, 0],
  is_hungry: List<Bool> = [false, false, false],
  pub readonly seen: Sightings = Sightings {},
}

const full_meals = [16, 12, 8]

// The game has to be at a dawn, with nobody hungry.
pub fn Referee.new(play: Game) -> Referee {
  Referee { twigs: play.grove.twigs, growth: play.growth }
}

// Carries on if the game is waiting, and otherwise lets one tick pass.
pub fn Referee.watch(edit self, edit play: Game) {
  was_night = play.phase is :night(_)
  if play.is_waiting() {
    play.carry_on()
  } else {
    bites = play.tick()
    if bites.size > 1 { @seen.shared_ticks += 1 }
    for bite in bites { @judge_bite(bite, play.herd[Int(bite.member)].stand) }
  }

  if not was_night and play.phase is :night(_) { @pass_night() }
  expect play.grove.twigs == @twigs and play.growth == @growth
  expect [play.grove.meals.tall, play.grove.meals.middling, play.grove.meals.calf] == @meals
  expect play.herd.map(animal => animal.is_hungry) == @is_hungry
}

pub fn Referee.watch_until_waiting(edit self, edit play: Game) {
  @watch(edit play)
  while not play.is_waiting() { @watch(edit play) }
}

fn Referee.could_reach(self, member: Member, stand: Stand, twig: Twig) -> Bool {
  (shoulder, length) = [(335, 250), (265, 190), (132 + 4 * @growth, 114 + 3 * @growth)][Int(member)]
  ahead = (twig.x - stand.x) * stand.facing.sign
  distance = F64(ahead * ahead + (twig.y - shoulder).pow(2)).sqrt()
  is_high_enough = 3 * (shoulder - twig.y) <= length
  ahead >= 0 and is_high_enough and F64(length * 3 / 5) <= distance <= F64(length)
}

fn appeal(twig: Twig, member: Member) -> Int {
  twig.sweetness - 2 * twig.bitterness - [1, 2, 3][Int(member)] * twig.thorns
}

fn Referee.judge_bite(edit self, bite: Bite, stand: Stand) {
  (member, eaten) = (bite.member, @twigs[bite.twig])
  offered = @twigs.filter(twig => twig.clusters > 0 and @could_reach(member, stand, twig))
  expect offered.has(eaten) and appeal(eaten, member) > 0
  expect offered.map(twig => appeal(twig, member)).max() == appeal(eaten, member)
  expect @meals[Int(member)] < full_meals[Int(member)]

  @meals[Int(member)] += 1
  @twigs[bite.twig].clusters -= 1
  @twigs[bite.twig].rest = 0
  if eaten.clusters == 1 and not eaten.is_wild and eaten.bitterness + eaten.thorns > 0 {
    @twigs[bite.twig].has_bud = false
    @seen.lost_buds += 1
  }

  for edit twig in @twigs {
    if (twig.tree, twig.branch) != (eaten.tree, eaten.branch) { continue }
    twig.bitterness = min(twig.bitterness + 1, 9)
    twig.was_browsed_today = true
  }

  if member == :calf and @growth == 12 { @seen.grown_calf_bites += 1 }
}

fn Referee.pass_night(edit self) {
  @is_hungry = List.filled_by(3, i => @meals[i] < full_meals[i])
  if not @is_hungry[2] and @growth < 12 { @growth += 1 }
  @meals = [0, 0, 0]

  parents = @twigs.filter(twig => twig.has_bud and twig.clusters > 0 and twig.rest >= 3)
  for edit twig in @twigs {
    if twig.was_browsed_today {
      twig.thorns = min(twig.thorns + 1, 3)
    } else if twig.bitterness == 0 and twig.rest >= 3 {
      twig.thorns = max(twig.thorns - 1, 0)
    }

    twig.was_browsed_today = false
    twig.bitterness = max(twig.bitterness - 3, 0)
    twig.rest = min(twig.rest + 1, 30)
    if twig.has_bud {
      density = [1, 2, 2, 3][twig.thorns]
      if twig.rest >= 3 and twig.clusters < density { (twig.clusters, twig.rest) = (density, 0) }
      continue
    }

    neighbors = parents.count(parent => parent.tree == twig.tree and gap(parent, twig) <= 66.0)
    if neighbors >= 3 and twig.rest >= 4 {
      @seen.filled_holes += 1
    } else if neighbors >= 1 and twig.rest >= 12 {
      @seen.crept_edges += 1
    } else {
      continue
    }

    (twig.clusters, twig.has_bud, twig.rest) = (1, true, 0)
  }
}

fn gap(twig: Twig, other: Twig) -> F64 {
  F64((twig.x - other.x).pow(2) + (twig.y - other.y).pow(2)).sqrt()
}
