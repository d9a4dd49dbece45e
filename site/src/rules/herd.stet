// The three giraffes' builds and appetites.
import json { Json }
import ./neck { Neck, Stand }

// `meal` is how many leaf clusters it needs in a day, and `thorn_cost` is how much each thorn puts
// it off. The calf has the softest mouth.
pub table Member | title: Str | role: Str  | meal: Int | thorn_cost: Int {
  tall           | "Juma"     | "tall"     | 16        | 1
  middling       | "Amara"    | "middling" | 12        | 2
  calf           | "Toto"     | "calf"     | 8         | 3
}

pub Member is Json

pub const full_growth = 12

// The number of days on which the calf has eaten its fill.
pub type Growth = Int where 0 <= it <= full_growth

pub fn Member.neck(self, growth: Growth, stand: Stand) -> Neck {
  claim result.stand == stand

  match self {
    :tall => Neck { stand, shoulder: 335, length: 250 }
    :middling => Neck { stand, shoulder: 265, length: 190 }
    :calf => Neck { stand, shoulder: 132 + 4 * growth, length: 114 + 3 * growth }
  }
}

// Only the calf grows.
pub proof fn grown_necks_stay(member: Member, growth: Growth, stand: Stand) {
  require member != :calf
  claim member.neck(growth, stand) == member.neck(0, stand)
}

// The calf's reach rises with every day's growth, but it never catches up with the others.
pub proof fn reach_rises(younger: Growth, older: Growth, stand: Stand) {
  require younger < older
  claim Member.calf.neck(younger, stand).highest() < Member.calf.neck(older, stand).highest()
  claim Member.calf.neck(older, stand).highest() < Member.middling.neck(older, stand).highest()
  claim Member.middling.neck(older, stand).highest() < Member.tall.neck(older, stand).highest()
}
