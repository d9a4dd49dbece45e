// The words that game.stet's claims are written in. None of this runs. It stays apart from the code
// that it judges, and calls none of game.stet's helpers, so that one slip can't change both.
import ./game { Bite, Game }
import ./grove { Grove }
import ./herd { Member }
import ./neck { Neck }

// A giraffe's neck as the player sees it: where it stands now, and at the calf's present size.
pub spec fn neck_of(play: Game, member: Member) -> Neck {
  member.neck(play.growth, play.herd[Int(member)].stand)
}

// The grove once each of these giraffes, in turn, has taken one bite with its own neck.
pub spec fn after_bites(play: Game, bites: [Bite]) -> Grove {
  last = bites.last() else return play.grove
  after_bites(play, bites[..bites.size - 1]).after_bite(last.member, neck_of(play, last.member))
}

// Whether each bite was taken by a giraffe that had room for it, from the tastiest twig in its
// reach among those that the earlier bites had left.
pub spec fn are_tastiest(play: Game, bites: [Bite]) -> Bool {
  every turn, bite in bites {
    left = after_bites(play, bites[..turn])
    left.meals.of(bite.member) < bite.member.meal
      and left.favorite(bite.member, neck_of(play, bite.member)) == bite.twig
  }
}
