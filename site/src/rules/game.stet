// A grove, its herd and their lures, from one dawn to the next.
import json { Json }
import ./giraffe { Giraffe, Outlook, Ticks }
import ./grove { Grove, foliage }
import ./herd { Growth, Member, full_growth }
import ./laws
import ./neck { Neck, Place, Stand }
import ./plans { Plan }
import ./sites { Site }
import ./stands

pub const ticks_a_second = 30
pub const day_ticks = 28 * ticks_a_second
pub const night_ticks = 3 * ticks_a_second

// Once the whole herd is resting, the day passes this many times as fast.
const siesta_pace = 8

// A lure can't be put closer than this to the edge of the grove.
pub const margin = 120

pub table Lure | title: Str {
  water        | "Water"
  salt         | "Salt"
}

// The game waits for the player at dawn, and at the dusk on which the skyline is first finished. If
// the mark is changed then, the triumph becomes a plain `dusk`, which waits to be judged again.
pub type Phase = dawn | day(elapsed: Ticks) | triumph | night(elapsed: Ticks) | dusk
pub Phase is Json

pub type Day = Int where it >= 1

pub data Bite { member: Member, twig: Int }

pub type Game {
  pub readonly site: Site,
  pub readonly grove: Grove,
  pub readonly herd: List<Giraffe>,
  pub readonly water: Place,
  pub readonly salt: Place,
  pub readonly growth: Growth = 0,
  pub readonly day: Day = 1,
  pub readonly phase: Phase = :dawn,
  pub readonly won_on: Day? = none,
}
  // A plan's row and mark are within their limits. Whether each own shape has a twig to clear is
  // checked by `Game.new`, and by the journal for a game that's read.
  claim if @site is :planned(plan) { plan.partial_refusal() is none }

  // There's one giraffe of each size, tallest first.
  claim @herd.size == 3 and every place, animal in @herd { Int(animal.member) == place }

  // Each lure is where a player could put it.
  claim margin <= @water <= @site.width() - margin and margin <= @salt <= @site.width() - margin

  // There are no shears. Whatever is done to a game, only a tick's bites or a night changes a tree.
  claim every pub method except [tick] { @day != old @day or identical(@grove, old @grove) }

  // However a night begins, it's one whole night, and the only time that the calf grows.
  claim every pub method {
    if laws.does_night_fall(old self, self) {
      laws.is_one_night_later(old self, self)
    } else {
      @day == old @day
        and @growth == old @growth
        and (every place, animal in @herd { animal.is_hungry == (old @herd)[place].is_hungry })
    }
  }

  // Only a tick moves a giraffe, or has it sulk or give up.
  claim every pub method except [tick] {
    every place, animal in @herd {
      animal.stand == (old @herd)[place].stand
        and (animal.activity == (old @herd)[place].activity or animal.activity == :idle)
    }
  }

  // Nothing else can move the clock, and so skip a dusk that would have won.
  claim every pub method except [tick, carry_on, change_mark] { @phase == old @phase }

  // Only time can bring a win. It lasts as long as the plan that earned it, and passes to no other.
  claim every pub method except [tick] {
    is_same_plan = @site == old @site
    @won_on == (if is_same_plan { old @won_on } else { none })
      and (@phase != :triumph or (is_same_plan and old @phase == :triumph))
  }

  // Only the player moves a lure or changes the mark, and a game stays at its site otherwise.
  claim every pub method except [move_lure] { @water == old @water and @salt == old @salt }
  claim every pub method except [change_mark] { @site == old @site }

pub Game is Json

// The lures start by wild trees, where a hasty first day can do no harm.
pub fn Game.new(site: Site) -> Game {
  require site.is_allowed()
  claim result.site == site and result.day == 1 and result.phase == :dawn
  claim result.growth == 0 and result.won_on is none and result.grove.meals.total() == 0

  middle = site.width() / 2
  wild = site.wild_trunks()
  Game {
    site: copy site,
    grove: Grove(site.plant()),
    herd: [
      Giraffe { member: :tall, stand: Stand { x: middle + 340, facing: :left } },
      Giraffe { member: :middling, stand: Stand { x: middle - 300, facing: :right } },
      Giraffe { member: :calf, stand: Stand { x: middle - 150, facing: :right } },
    ],
    water: wild[0] + 200,
    salt: wild[wild.size - 1] - 170,
  }
}

// Each day one giraffe craves salt, in turn, and the other two want water.
pub fn craving(member: Member, day: Day) -> Lure {
  if Int(member) == (day - 1) % Member.all.size { :salt } else { :water }
}

pub fn Game.place_of(self, lure: Lure) -> Place {
  if lure == :water { @water } else { @salt }
}

// This is all that the player can do to the grove.
pub fn Game.move_lure(edit self, lure: Lure, x: Int) {
  // The lure goes as near as it may to where it's put, and the other stays where it is.
  claim @place_of(lure) == x.clamp(margin, @site.width() - margin)
  claim every other: Lure {
    other == lure or @place_of(other) == (old self).place_of(other)
  }

  place = x.clamp(margin, @site.width() - margin)
  if place == @place_of(lure) { return }
  if lure == :water { @water = place } else { @salt = place }
  day = @day
  for edit animal in @herd {
    if craving(animal.member, day) == lure { animal.notice_lure() }
  }
}

// Carries on with a plan that differs only in its mark, and does nothing for any other.
pub fn Game.change_mark(edit self, plan: Plan) {
  require Site.planned(plan).is_allowed()

  // The day, the trees, the giraffes and the lures all stay as they are.
  claim if (old @site).differs_only_in_mark(plan) {
    identical(self, Game { ..old self, site: :planned(plan), won_on: none, phase: @phase })
      and @phase == if old @phase == :triumph { Phase.dusk } else { old @phase }
  } else {
    identical(self, old self)
  }

  if not @site.differs_only_in_mark(plan) { return }
  @site = :planned(plan)

  // A win at the old mark mustn't become a record at the new one, or stand in the way of one.
  @won_on = none
  if @phase == :triumph { @phase = :dusk }
}

fn Game.outlook(self, member: Member) -> Outlook {
  Outlook { site: @site, lure: @place_of(craving(member, @day)), growth: @growth }
}

// The positions that a giraffe's neck can take while it stays by today's lure.
pub fn Game.necks_at_lure(self, member: Member) -> List<Neck> {
  // The fan that the player aims by is of the neck that will do the biting.
  claim result.size == 9 and every reach in result { reach == member.neck(@growth, reach.stand) }

  stands.patch(@site, @outlook(member).lure).map(stand => member.neck(@growth, stand))
}

// The indexes of the twigs that a giraffe could eat from, as they are now, without leaving its
// lure.
pub fn Game.menu(self, member: Member) -> List<Int> {
  necks = @necks_at_lure(member)
  var found = List<Int>()
  for index, twig in @grove.twigs {
    if twig.is_appetizing(member) and necks.any(reach => reach.reaches(twig.x, twig.y)) {
      found.push(index)
    }
  }

  found
}

pub fn Game.is_sculpted(self) -> Bool {
  @site.plots().all(plot => plot.judge(@grove.twigs).likeness() >= @site.mark())
}

pub fn Game.is_everyone_fed(self) -> Bool { Member.all.all(member => @grove.is_fed(member)) }

pub fn Game.is_waiting(self) -> Bool { @phase is :dawn | :triumph | :dusk }

// Whether any day has been played to its end.
pub fn Game.has_reached_dusk(self) -> Bool { @day > 1 or @phase is :triumph | :dusk }

// The game as a player who left now would come back to it, or none in the middle of a day. The
// trees do all their growing as night falls, so the rest of a night is only for show.
pub fn Game.settled(self) -> Game? {
  claim (result is none) == (@phase is :day(_))
  claim if result is some(kept) {
    kept.phase == (if @phase is :triumph | :dusk { @phase } else { Phase.dawn })
      and identical(self, Game { ..kept, phase: @phase })
  }

  match @phase {
    :dawn | :triumph | :dusk => self
    :day(_) => none
    :night(_) => Game { ..self, phase: :dawn }
  }
}

// Ends the wait at dawn or at dusk, and does nothing at other times.
pub fn Game.carry_on(edit self) {
  claim match old @phase {
    :dawn => identical(self, Game { ..old self, phase: :day(0) })
    :triumph => @phase == :night(0)
    :dusk => identical(self, Game { ..old self, phase: :day(day_ticks) })
    else => identical(self, old self)
  }

  match @phase {
    :dawn => @phase = :day(0)
    :triumph => @begin_night()
    :dusk => @phase = :day(day_ticks)
    else => {}
  }
}

// Lets a thirtieth of a second pass, and returns the bites that were taken in it.
pub fn Game.tick(edit self) -> List<Bite> {
  // Time runs from dawn through dusk to the next dawn, and the giraffes eat only by day.
  claim match old @phase {
    :dawn | :triumph | :dusk => identical(self, old self) and result.is_empty()
    :day(elapsed) if elapsed < day_ticks => @phase is :day(later) and elapsed < later <= day_ticks
    :day(_) => @phase is :triumph | :night(0) and result.is_empty()
    :night(elapsed) => result.is_empty()
      and @phase == if elapsed < night_ticks { Phase.night(elapsed + 1) } else { Phase.dawn }
  }

  // Each bite is the tastiest in reach of the neck that's drawn, and by day the trees and the meals
  // change by just those bites.
  claim laws.are_tastiest(old self, result)
  claim if @day == old @day { @grove == laws.after_bites(old self, result) }

  // A bite counts toward the eater's meal and no other, and nobody eats more than its fill.
  claim if @day == old @day {
    every member: Member {
      eaten = (old @grove).meals.of(member)
      @grove.meals.of(member) == eaten + result.count(bite => bite.member == member)
        and @grove.meals.of(member) <= max(eaten, member.meal)
    }
  }

  // No giraffe starts to sulk, or gives up for the day, with food that it could have.
  claim every place, animal in @herd {
    animal.activity == (old @herd)[place].activity or not laws.refuses_food(self, animal)
  }

  // The giraffe is still standing where it bit, for the next frame to draw.
  claim every bite in result {
    laws.neck_of(self, bite.member) == laws.neck_of(old self, bite.member)
  }

  // Until night falls nothing grows, and the trees lose just one cluster for each bite.
  claim if @day == old @day {
    foliage(@grove.twigs) == foliage(old @grove.twigs) - result.size
      and @grove.meals.total() == (old @grove).meals.total() + result.size
  }

  // The banner follows the phase, and the record follows `won_on`. Both come at the first dusk that
  // earns them, and at no other time.
  claim if laws.earns_win(old self) {
    identical(self, Game { ..old self, phase: :triumph, won_on: old @day })
  } else {
    @won_on == old @won_on and (@phase != :triumph or old @phase == :triumph)
  }

  match @phase {
    :day(elapsed) if elapsed < day_ticks => return @pass_daylight(elapsed)
    :day(_) => @end_day()
    :night(elapsed) if elapsed < night_ticks => @phase = :night(elapsed + 1)
    :night(_) => @phase = :dawn
    :dawn | :triumph | :dusk => {}
  }

  []
}

fn Game.pass_daylight(edit self, elapsed: Ticks) -> List<Bite> {
  var bites = List<Bite>()
  for i in 0..@herd.size {
    // These aren't rules, but steps that the proof of `tick`'s claims needs. They say that those
    // hold of the giraffes that have had their turn, and that the others haven't changed.
    invariant @grove == laws.after_bites(old self, bites) and laws.are_tastiest(old self, bites)
    invariant every bite in bites {
      Int(bite.member) < i and @herd[Int(bite.member)].stand == (old @herd)[Int(bite.member)].stand
    }

    invariant every place, animal in @herd {
      animal.activity == (old @herd)[place].activity
        or (place < i and not laws.refuses_food(self, animal))
    }

    member = @herd[i].member
    outlook = @outlook(member)
    if @herd[i].act(edit @grove, outlook) is some(twig) { bites.push(Bite { member, twig }) }
  }

  pace = if @herd.all(animal => animal.activity == :resting) { siesta_pace } else { 1 }
  @phase = :day(min(elapsed + pace, day_ticks))
  bites
}

fn Game.end_day(edit self) {
  if @won_on is none and @is_everyone_fed() and @is_sculpted() {
    @won_on = @day
    @phase = :triumph
  } else {
    @begin_night()
  }
}

fn Game.begin_night(edit self) {
  if @grove.is_fed(:calf) { @growth = min(@growth + 1, full_growth) }
  @herd = @herd.map(animal => animal.woken(was_fed: @grove.is_fed(animal.member)))
  @grove.pass_night()
  @day += 1
  @phase = :night(0)
}
