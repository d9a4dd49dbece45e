// What a neck can reach. All lengths in the rules are whole centimeters, with x running from the
// left edge of the grove and y up from the ground.
import json { Json }

pub type Place = Int where -10_000 <= it <= 10_000
pub type Length = Int where 1 <= it <= 1000

pub table Facing | sign: Int {
  left           | -1
  right          | 1
}

pub Facing is Json

// Where a giraffe's shoulders are, and which way it looks.
pub data Stand { x: Place, facing: Facing }
pub Stand is Json

// `length` runs from the shoulders to the tip of the tongue.
pub data Neck { stand: Stand, shoulder: Length, length: Length }

// A stiff neck can't curl the mouth closer to the shoulders than this.
pub fn Neck.nearest(self) -> Int { @length * 3 / 5 }

// A giraffe won't browse with its head any lower than this.
pub fn Neck.lowest(self) -> Int { @shoulder - @length / 3 }

pub fn Neck.highest(self) -> Int { @shoulder + @length }

// The reach that a card shows is one that the neck has, straight up, and it has none higher. So no
// limit on curling or stooping can leave a giraffe with nothing in reach.
pub proof fn reaches_its_height(neck: Neck, x: Place, y: Place) {
  claim neck.reaches(neck.stand.x, neck.highest())
  claim if y > neck.highest() { not neck.reaches(x, y) }
}

pub fn Neck.reaches(self, x: Place, y: Place) -> Bool {
  spec squared_gap = (x - @stand.x) * (x - @stand.x) + (y - @shoulder) * (y - @shoulder)
  spec is_ahead = if @stand.facing == :right { x >= @stand.x } else { x <= @stand.x }

  // The neck never stretches, and never bends back over the body.
  claim if result {
    squared_gap <= @length * @length and is_ahead and y <= @shoulder + @length
  }

  // Short of that, it reaches everything that's neither too close nor too low.
  claim result
    == (is_ahead and @nearest() * @nearest() <= squared_gap <= @length * @length and y >= @lowest())

  ahead = if @stand.facing == :right { x - @stand.x } else { @stand.x - x }
  if ahead < 0 or ahead > @length or y < @lowest() or y > @highest() { return false }
  rise = y - @shoulder
  @nearest() * @nearest() <= ahead * ahead + rise * rise <= @length * @length
}
