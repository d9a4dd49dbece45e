// How a giraffe holds itself. A pose follows the rules' giraffe smoothly, and has no say in them.
import ./brush { Point, at, blend, polar }
import ../rules/giraffe { Activity, Giraffe }
import ../rules/neck { Neck }
import ../rules/game { Game }

// The height of the trough's rim and of the salt's top.
const lure_height = 28.0

pub data Pose {
  x: F64,
  // From -1, facing left, to 1, facing right.
  turn: F64,
  // Where the mouth is, as an angle from straight ahead and a share of the neck's length.
  lift: F64 = 0.9,
  stretch: F64 = 0.82,
  // From 0, standing, to 1, with its front legs spread to drink.
  stoop: F64 = 0.0,
  // How far it has walked, and how much its legs are swinging.
  distance: F64 = 0.0,
  swing: F64 = 0.0,
}

pub fn Pose.new(animal: Giraffe) -> Pose {
  Pose { x: F64(animal.stand.x), turn: F64(animal.stand.facing.sign) }
}

pub fn Pose.shoulder_height(self, reach: Neck) -> F64 { F64(reach.shoulder) * (1.0 - 0.3 * @stoop) }

// Measured ahead of the shoulders and up from the ground.
pub fn Pose.mouth(self, reach: Neck) -> Point {
  at(0.0, @shoulder_height(reach)) + polar(@lift, @stretch * F64(reach.length))
}

pub fn Pose.mouth_in_grove(self, reach: Neck) -> Point {
  at(@x + @turn * @mouth(reach).x, @mouth(reach).y)
}

pub fn Pose.follow(edit self, animal: Giraffe, play: Game, seconds: F64, clock: F64) {
  share = 1.0 - (-13.0 * seconds).exp()
  step = (F64(animal.stand.x) - @x) * share
  @x += step
  @distance += step * @turn
  @swing = blend(@swing, if animal.activity is :walking(_) { 1.0 } else { 0.0 }, share)
  @turn = blend(@turn, F64(animal.stand.facing.sign), share)
  @stoop = blend(@stoop, if animal.activity is :sipping(_) { 1.0 } else { 0.0 }, share * 0.7)

  aim = @aim(animal, play, clock + 2.0 * F64(Int(animal.member)))
  @lift = blend(@lift, aim.angle(), share)
  @stretch = blend(@stretch, min(aim.length(), 1.0), share)
}

// Where the mouth is heading, from the shoulders and in neck lengths.
fn Pose.aim(self, animal: Giraffe, play: Game, clock: F64) -> Point {
  reach = animal.neck(play.growth)
  shoulders = at(0.0, @shoulder_height(reach))
  match animal.activity {
    :stretching(index, _) => {
      twig = play.grove.twigs[index]
      leaves = at(F64((twig.x - animal.stand.x).abs()), F64(twig.y))
      (leaves - shoulders) / F64(reach.length)
    }
    :sipping(_) => (at(F64(reach.nearest()), lure_height) - shoulders) / F64(reach.length)
    :chewing(_) => polar(@lift, min(@stretch, 0.84))
    :walking(_) => polar(0.76 + 0.04 * (@distance / 25.0).sin(), 0.86)
    :sulking => polar(0.42 + 0.07 * (clock * 5.0).sin(), 0.84)
    :idle if play.phase is :day(_) => polar(@lift, @stretch)
    :idle | :resting => polar(0.88 + 0.04 * (clock * 0.7).sin(), 0.82)
  }
}
