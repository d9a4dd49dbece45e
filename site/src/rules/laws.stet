// The words that game.stet's claims are written in. None of this runs. It stays apart from the code
// that it judges, and calls none of game.stet's helpers, so that one slip can't change both.
import ./game { Bite, Game, day_ticks }
import ./giraffe { Giraffe, full_patience }
import ./grove { Grove }
import ./herd { Member }
import ./neck { Neck, Stand }
import ./stands

// A giraffe's neck as the player sees it: where it stands now, and at the calf's present size.
pub spec fn neck_of(play: Game, member: Member) -> Neck {
  member.neck(play.growth, play.herd[Int(member)].stand)
}

// The grove once each of these giraffes, in turn, has taken one bite with its own neck.
pub spec fn after_bites(play: Game, bites: [Bite]) -> Grove {
  last = bites.last() else return play.grove
  after_bites(play, bites[..bites.size - 1]).after_bite(last.member, neck_of(play, last.member))
}

// Whether each bite was taken by a giraffe that had room for it, from the tastiest twig in its
// reach among those that the earlier bites had left.
pub spec fn are_tastiest(play: Game, bites: [Bite]) -> Bool {
  every turn, bite in bites {
    left = after_bites(play, bites[..turn])
    left.meals.of(bite.member) < bite.member.meal
      and left.favorite(bite.member, neck_of(play, bite.member)) == bite.twig
  }
}

pub spec fn had_full_meal(play: Game, member: Member) -> Bool {
  play.grove.meals.of(member) >= member.meal
}

// Whether a giraffe that's short of its meal is sulking with food by the lure that it craves, or
// resting with food at some stand that it would wander to. The salt goes to each in turn.
pub spec fn refuses_food(play: Game, animal: Giraffe) -> Bool {
  lure = if (play.day - 1) % 3 == Int(animal.member) { play.salt } else { play.water }
  not had_full_meal(play, animal.member) and match animal.activity {
    :sulking => has_food(play, animal.member, stands.patch(play.site, lure))
    :resting => has_food(play, animal.member, stands.everywhere(play.site))
    else => false
  }
}

spec fn has_food(play: Game, member: Member, choices: [Stand]) -> Bool {
  any stand in choices {
    play.grove.favorite(member, member.neck(play.growth, stand)) is not none
  }
}

// Whether it's dusk in a grove that hasn't been won yet, with every shape at its mark and all three
// giraffes full.
pub spec fn earns_win(play: Game) -> Bool {
  play.won_on is none
    and (play.phase is :day(elapsed) and elapsed >= day_ticks)
    and (every member: Member { had_full_meal(play, member) })
    and every plot in play.site.plots() {
      plot.judge(play.grove.twigs).likeness() >= play.site.mark()
    }
}

pub spec fn does_night_fall(before: Game, after: Game) -> Bool {
  before.phase is not :night(_) and after.phase is :night(_)
}

// The trees have had one night's growing, the calf has grown if it was full and has fewer than
// twelve such nights behind it, and each giraffe will wake where it stood, hungry if it was short.
pub spec fn is_one_night_later(dusk: Game, night: Game) -> Bool {
  does_calf_grow = had_full_meal(dusk, :calf) and dusk.growth < 12
  night.day == dusk.day + 1
    and night.grove == dusk.grove.after_night()
    and night.growth == dusk.growth + (if does_calf_grow { 1 } else { 0 })
    and every place, animal in night.herd {
      animal.stand == dusk.herd[place].stand
        and animal.is_hungry == not had_full_meal(dusk, animal.member)
        and animal.activity == :idle
        and animal.patience == full_patience
        and not animal.has_sipped
    }
}
