// The leaves on the trees and the leaves in the giraffes. Only `bite` and `pass_night` can change
// either, so the claims here cover everything that happens to a tree.
import json { Json }
import ./herd { Member }
import ./neck { Neck }
import ./twig { Twig }

// The clusters that each giraffe has eaten today.
pub data Meals { tall: Size = 0, middling: Size = 0, calf: Size = 0 }
pub Meals is Json

pub fn Meals.of(self, member: Member) -> Int {
  match member {
    :tall => @tall
    :middling => @middling
    :calf => @calf
  }
}

pub fn Meals.total(self) -> Int { @tall + @middling + @calf }

fn Meals.count_one(edit self, member: Member) {
  match member {
    :tall => @tall += 1
    :middling => @middling += 1
    :calf => @calf += 1
  }
}

pub type Grove {
  pub readonly twigs: List<Twig>,
  pub readonly meals: Meals,
  // The clusters that were eaten before today.
  pub readonly digested: Int,
  // Every cluster that there has ever been.
  pub readonly grown: Int,
}
  // Each cluster is in just one place: on a twig, in one of today's meals, or in an earlier day's.
  claim foliage(@twigs) + @meals.tall + @meals.middling + @meals.calf + @digested == @grown

pub Grove is Json

pub fn foliage(twigs: [Twig]) -> Int { twigs.sum(twig => Int(twig.clusters)) }

pub fn Grove.new(twigs: [Twig]) -> Grove {
  Grove { twigs, meals: Meals {}, digested: 0, grown: foliage(twigs) }
}

pub fn Grove.is_fed(self, member: Member) -> Bool { @meals.of(member) >= member.meal }

spec fn is_on_offer(twig: Twig, member: Member, neck: Neck) -> Bool {
  twig.clusters > 0 and twig.taste(member) > 0 and neck.reaches(twig.x, twig.y)
}

// What a twig keeps for life.
spec fn is_same_wood(twig: Twig, other: Twig) -> Bool {
  (twig.tree, twig.branch, twig.x, twig.y) == (other.tree, other.branch, other.x, other.y)
    and (twig.sweetness, twig.is_wild) == (other.sweetness, other.is_wild)
}

// The index of the tastiest leafy twig in reach, or none if the giraffe would refuse them all.
pub fn Grove.favorite(self, member: Member, neck: Neck) -> Int? {
  claim (result is none) == every twig in @twigs { not is_on_offer(twig, member, neck) }
  claim if result is some(index) {
    0 <= index < @twigs.size and is_on_offer(@twigs[index], member, neck) and every twig in @twigs {
      if is_on_offer(twig, member, neck) { twig.taste(member) <= @twigs[index].taste(member) }
    }
  }

  var best: Int? = none
  var best_taste = 0
  for index, twig in @twigs {
    // These aren't rules, but steps that the proof needs: `best` is the tastiest so far.
    invariant match best {
      none => best_taste == 0
      some(at) => 0 <= at < index
        and is_on_offer(@twigs[at], member, neck)
        and best_taste == @twigs[at].taste(member)
    }

    invariant every seen in @twigs[..index] {
      if is_on_offer(seen, member, neck) { seen.taste(member) <= best_taste }
    }

    if twig.clusters > 0 and neck.reaches(twig.x, twig.y) and twig.taste(member) > best_taste {
      best = index
      best_taste = twig.taste(member)
    }
  }

  best
}

// The giraffe eats one cluster from its favorite twig, whose index is returned.
pub fn Grove.bite(edit self, member: Member, neck: Neck) -> Int? {
  // It takes its favorite or nothing, and no twig or cluster comes from nowhere.
  claim result == (old self).favorite(member, neck)
  claim if result is none { identical(self, old self) }
  claim @twigs.size == old @twigs.size and @grown == old @grown and @digested == old @digested

  // The cluster leaves that twig and no other, and counts toward that giraffe's meal and no other.
  claim every i, before in old @twigs {
    @twigs[i].clusters == before.clusters - (if result == i { 1 } else { 0 })
  }

  claim every other: Member {
    @meals.of(other)
      == (old @meals).of(other) + (if result is not none and other == member { 1 } else { 0 })
  }

  // The whole branch turns more bitter, and is marked to grow thorns tonight.
  claim if result is some(index) {
    every i, before in old @twigs {
      if before.tree == (old @twigs)[index].tree and before.branch == (old @twigs)[index].branch {
        @twigs[i].was_browsed_today and @twigs[i].bitterness == min(before.bitterness + 1, 9)
      } else {
        @twigs[i] == before
      }
    }
  }

  // Nothing out of reach loses a leaf or a bud, and eating never makes a bud.
  claim every i, before in old @twigs {
    after = @twigs[i]
    (before.has_bud or not after.has_bud)
      and (neck.reaches(before.x, before.y)
        or (after.clusters == before.clusters and after.has_bud == before.has_bud))
  }

  // A bite moves no twig and changes nothing else about it, and thorns wait for the night.
  claim every i, before in old @twigs {
    is_same_wood(@twigs[i], before)
      and @twigs[i].thorns == before.thorns
      and @twigs[i].rest == (if result == i { 0 } else { before.rest })
  }

  // A bud is lost only when its own twig is stripped while bitter or thorny, and never a wild one.
  claim every i, before in old @twigs {
    is_torn_off = result == i
      and before.clusters == 1
      and before.bitterness + before.thorns > 0
      and not before.is_wild
    @twigs[i].has_bud == (before.has_bud and not is_torn_off)
  }

  index = try @favorite(member, neck)
  eaten = @twigs[index].bitten()
  @twigs[index] = eaten
  @twigs = @twigs.map(twig => if twig.shares_branch(eaten) { twig.alarmed() } else { twig })
  @meals.count_one(member)
  index
}

// What one bite would leave. Only proofs need this: a claim that names it takes on all of `bite`'s.
pub fn Grove.after_bite(self, member: Member, neck: Neck) -> Grove {
  var after = self
  _ = after.bite(member, neck)
  after
}

// The trees grow, and the giraffes digest.
pub fn Grove.pass_night(edit self) {
  // Today's meals join the earlier ones, and no twig is added or lost.
  claim @twigs.size == old @twigs.size and @meals == Meals {}
  claim @digested == old @digested + (old @meals).total()

  // No leaf is lost in the night, and browsed twigs grow a thorn.
  claim every i, before in old @twigs {
    @twigs[i].clusters >= before.clusters
      and (if before.was_browsed_today { @twigs[i].thorns == min(before.thorns + 1, 3) })
  }

  // No twig moves or loses its bud, and only a branch that was browsed that day gains a thorn.
  claim every i, before in old @twigs {
    is_same_wood(@twigs[i], before)
      and (@twigs[i].has_bud or not before.has_bud)
      and (before.was_browsed_today or @twigs[i].thorns <= before.thorns)
      and not @twigs[i].was_browsed_today
  }

  // Each night counts toward a twig's rest, until it sprouts. No twig sprouts before its third.
  claim every i, before in old @twigs {
    has_sprouted = @twigs[i].clusters > before.clusters or @twigs[i].has_bud != before.has_bud
    if has_sprouted {
      before.rest >= 2 and @twigs[i].rest == 0
    } else {
      @twigs[i].rest == min(before.rest + 1, 30)
    }
  }

  // Bitterness fades, and a thorny twig's bud sprouts densely once it has rested.
  claim every i, before in old @twigs {
    @twigs[i].bitterness == max(before.bitterness - 3, 0)
      and (if before.has_bud and before.rest >= 2 and @twigs[i].thorns > 0 {
        @twigs[i].clusters >= 2
      })
  }

  // A new leaf or bud comes from a bud that survived the day, on that twig or on one next to it.
  claim every i, before in old @twigs {
    if @twigs[i].clusters > before.clusters or @twigs[i].has_bud {
      before.has_bud or any parent in old @twigs {
        parent.has_bud
          and parent.tree == before.tree
          and (parent.x - before.x).abs() <= 66
          and (parent.y - before.y).abs() <= 66
      }
    }
  }

  morning = @twigs.map(twig => twig.overnight(count_parents(twig, @twigs)))
  @grown += foliage(morning) - foliage(@twigs)
  @digested += @meals.total()
  @meals = Meals {}
  @twigs = morning
}

// What one night would leave, for claims, as with `after_bite`.
pub fn Grove.after_night(self) -> Grove {
  var after = self
  after.pass_night()
  after
}

fn count_parents(twig: Twig, twigs: [Twig]) -> Int {
  if twig.has_bud { 0 } else { twigs.count(parent => parent.can_seed(twig)) }
}
