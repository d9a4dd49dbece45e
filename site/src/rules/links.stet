// A plan as it's written after a link's #, such as plan=wild-arch-own.0.0.0.300.300-75. The mark
// comes last, and no mark is the start of another, so a link that's cut short holds no plan.
import ./plans { Piece, Plan }

const prefix = "plan="

pub fn fragment_of(plan: Plan) -> Text { "{prefix}{plan.row.map(word_for).join("-")}-{plan.mark}" }

// Whether it's meant as a plan, however little of it is left.
pub fn is_for_plan(fragment: Str) -> Bool {
  fragment.starts_with(prefix) or (not fragment.is_empty() and prefix.starts_with(fragment))
}

pub fn plan_in(fragment: Str) -> Plan? {
  // A link gives only an allowed plan, and only the one that it would be written for.
  claim if result is some(plan) { plan.refusal() is none and fragment == fragment_of(plan) }

  (pieces, some(mark)) = (try fragment.strip_prefix(prefix)).cut_last('-') else return none
  var row = List<Piece>()
  for word in pieces.split('-') { row.push(try piece_for(word)) }
  plan = Plan { row, mark: try mark.to_int() }
  if fragment == fragment_of(plan) and plan.refusal() is none { plan } else { none }
}

fn word_for(piece: Piece) -> Text {
  match piece {
    :wild => "wild"
    :umbrella => "umbrella"
    :hourglass => "hourglass"
    :arch => "arch"
    :own(half_widths) => "own.{half_widths.map(half => "{half}").join(".")}"
  }
}

fn piece_for(word: Str) -> Piece? {
  match word.split('.').list() {
    ["wild"] => :wild
    ["umbrella"] => :umbrella
    ["hourglass"] => :hourglass
    ["arch"] => :arch
    ["own", a, b, c, d, e] =>
      :own([try a.to_int(), try b.to_int(), try c.to_int(), try d.to_int(), try e.to_int()])
    else => none
  }
}
