// Allowed plans of every sort, for tests of the rules that all groves keep.
import random
import ./plans { Piece, Plan }
import ./sites { Site, Slot }

pub fn drawn_plan(seed: Int) -> Plan {
  var rng = random.new(seed)
  loop {
    row = List.filled_by(rng.between(2, 6), _ => drawn_piece(edit rng))
    plan = Plan { row, mark: 5 * rng.between(10, 20) }
    if plan.refusal() is none { return plan }
  }
}

fn drawn_piece(edit rng: random.Rng) -> Piece {
  var half_widths = [0; 5]
  for edit half in half_widths { half = 20 * rng.between(0, 15) }
  pieces: [Piece] = [:wild, :umbrella, :hourglass, :arch, :own(half_widths), :own(half_widths)]
  pieces[rng.below(pieces.size)]
}

// The five groves as they start, the narrowest and the widest own shapes, and some drawn plans.
pub fn many_sites() -> List<Site> {
  extremes = Plan {
    row: [:own([0; 5]), :own([0, 300, 0, 300, 0]), :own([300, 300, 300, 300, 0]), :wild],
    mark: 100,
  }

  Slot.all.map(slot => slot.first_site())
    + [Site.planned(extremes)]
    + List.filled_by(30, seed => Site.planned(drawn_plan(seed)))
}
