// A plain player, for tests. Each dawn it puts each lure where its giraffes would do the most good,
// and then it only watches.
import ./game { Game, Lure, craving, margin }
import ./herd { Member }

pub fn play_until_dusk(edit play: Game) {
  play.carry_on()
  while play.phase is :day(_) { _ = play.tick() }
}

pub fn play_day(edit play: Game) {
  play_until_dusk(edit play)
  while not play.is_waiting() { _ = play.tick() }
}

// What eating each twig would do for its sculpture's likeness. A finished one hardly needs more.
fn twig_values(play: Game) -> List<Int> {
  var values = List.filled(play.grove.twigs.size, 0)
  for plot in play.site.plots() {
    verdict = plot.judge(play.grove.twigs)
    gain = if verdict.likeness() >= play.site.mark() + 3 { 100 } else { 1000 }
    for index, twig in play.grove.twigs {
      match plot.wish(twig) {
        :bare => values[index] = gain / verdict.outside
        :leafy => values[index] = -1000 / verdict.inside
        :either => {}
      }
    }
  }

  values
}

fn worth(play: Game, member: Member, values: [Int]) -> Int {
  menu = play.menu(member)
  bites = min(member.meal, menu.size)
  bites * menu.sum(index => values[index]) / max(menu.size, 1) + bites
}

pub fn place_lures(edit play: Game) {
  values = twig_values(play)
  for lure in Lure.all {
    followers = Member.all.filter(member => craving(member, play.day) == lure)
    var best = margin, best_worth = Int.min_value()
    for x in margin..play.site.width() - margin by 40 {
      play.move_lure(lure, x)
      total = followers.sum(member => worth(play, member, values))
      if total > best_worth { (best, best_worth) = (x, total) }
    }

    play.move_lure(lure, best)
  }
}
