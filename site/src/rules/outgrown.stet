// The twigs to clear that the calf has grown too tall for, and those that it soon will.
import ./herd { Growth, Member }
import ./neck { Stand }
import ./shapes { Plot }
import ./twig { Twig }

// A neck browses at the same heights wherever it stands.
const anywhere = Stand { x: 0, facing: :right }

pub fn is_outgrown(plot: Plot, twig: Twig, growth: Growth) -> Bool {
  spec is_too_low = every member: Member { twig.y < member.neck(growth, anywhere).lowest() }
  claim result == (twig.clusters > 0 and plot.wish(twig) == :bare and is_too_low)

  twig.y < Member.calf.neck(growth, anywhere).lowest() and plot.is_stray(twig)
}

// No giraffe can reach an outgrown twig from anywhere, now or when the calf is older.
pub proof fn stays_out_of_reach(
  plot: Plot,
  twig: Twig,
  now: Growth,
  later: Growth,
  member: Member,
  stand: Stand,
) {
  require is_outgrown(plot, twig, now) and now <= later
  claim not member.neck(later, stand).reaches(twig.x, twig.y)
}

// The necks leave no gap between them, from the outgrown twigs up to the top of Juma's reach.
pub proof fn others_are_browsed(plot: Plot, twig: Twig, growth: Growth) {
  require plot.is_stray(twig) and not is_outgrown(plot, twig, growth) and twig.y <= 585
  claim any member: Member {
    member.neck(growth, anywhere).lowest() <= twig.y <= member.neck(growth, anywhere).highest()
  }
}
