// The twigs to clear that the calf has grown too tall for, and those that it soon will.
import ./herd { Growth, Member, full_growth }
import ./neck { Stand }
import ./shapes { Plot, Verdict }
import ./twig { Twig }

// A neck browses at the same heights wherever it stands.
const anywhere = Stand { x: 0, facing: :right }

pub fn is_outgrown(plot: Plot, twig: Twig, growth: Growth) -> Bool {
  spec is_too_low = every member: Member { twig.y < member.neck(growth, anywhere).lowest() }
  claim result == (twig.clusters > 0 and plot.wish(twig) == :bare and is_too_low)

  twig.y < Member.calf.neck(growth, anywhere).lowest() and plot.is_stray(twig)
}

// No giraffe can reach an outgrown twig from anywhere, now or when the calf is older.
pub proof fn stays_out_of_reach(
  plot: Plot,
  twig: Twig,
  now: Growth,
  later: Growth,
  member: Member,
  stand: Stand,
) {
  require is_outgrown(plot, twig, now) and now <= later
  claim not member.neck(later, stand).reaches(twig.x, twig.y)
}

// The necks leave no gap between them, from the outgrown twigs up to the top of Juma's reach.
pub proof fn others_are_browsed(plot: Plot, twig: Twig, growth: Growth) {
  require plot.is_stray(twig) and not is_outgrown(plot, twig, growth) and twig.y <= 585
  claim any member: Member {
    member.neck(growth, anywhere).lowest() <= twig.y <= member.neck(growth, anywhere).highest()
  }
}

// The twigs that are outgrown, and the likeness with every other twig perfect.
pub data Shortfall { twigs: Size, best_likeness: Int }

pub fn shortfall(plot: Plot, twigs: [Twig], growth: Growth) -> Shortfall? {
  strays = twigs.count(twig => is_outgrown(plot, twig, growth))
  if strays == 0 { return none }
  best = Verdict { ..plot.judge(twigs), strays, gaps: 0 }
  Shortfall { twigs: strays, best_likeness: best.likeness() }
}

// The twigs that the calf has yet to outgrow, and the full meals until the first of them goes.
// The calf grows as night falls, so today's meal is one of those until then.
pub data Warning { twigs: Size, meals: Int }

pub fn warning(plot: Plot, twigs: [Twig], growth: Growth) -> Warning? {
  deadlines = twigs.filter_map(twig => meals_left(plot, twig, growth))
  Warning { twigs: deadlines.size, meals: try deadlines.min() }
}

// This is none for a twig that's outgrown already, or never will be.
fn meals_left(plot: Plot, twig: Twig, growth: Growth) -> Int? {
  // The calf outgrows no leafy twig without warning, and the warning is right to the meal.
  claim if is_outgrown(plot, twig, growth) {
    result is none
  } else {
    every later: Growth {
      is_outgrown(plot, twig, later) == (result is some(meals) and later >= growth + meals)
    }
  }

  claim if result is some(meals) { 1 <= meals <= full_growth - growth }

  if is_outgrown(plot, twig, growth) { return none }
  for later in growth + 1..=full_growth {
    if is_outgrown(plot, twig, later) { return later - growth }
  }

  none
}
