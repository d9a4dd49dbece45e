import ../rules/game { ticks_a_second }
import ../rules/keeper
import ./trees

test "a giraffe's mouth is drawn at the very leaves that it bites" {
  var play = Game(:shade)
  growth = each(0, 12)
  while play.growth < growth { keeper.play_day(edit play) }
  var poses = play.herd.map(animal => Pose(animal))
  var bites = 0
  play.carry_on()
  while play.phase is :day(_) {
    for bite in play.tick() {
      drawn = poses[Int(bite.member)].mouth_in_grove(play.herd[Int(bite.member)].neck(play.growth))
      expect (drawn - trees.place_of(play.grove.twigs[bite.twig])).length() < 10.0
      bites += 1
    }

    for i, animal in play.herd {
      poses[i].follow(animal, play, 1.0 / F64(ticks_a_second), 0.0)
    }
  }

  expect bites == 36
}
