import ../rules/herd { Member }

// A giraffe's thoughts from dawn to dusk, with each change in order.
fn diary(take play: Game, member: Member) -> List<Thought?> {
  var thoughts = [thought_of(play, play.herd[Int(member)])].list()
  play.carry_on()
  while play.phase is :day(_) {
    thought = thought_of(play, play.herd[Int(member)])
    if thought != thoughts[thoughts.size - 1] { thoughts.push(thought) }
    _ = play.tick()
  }

  thoughts
}

test "on an ordinary day, a giraffe thinks only of its lure, and only on the way there" {
  expect diary(Game(:shade), :tall) == [none, :craving(:salt), none]
  expect diary(Game(:shade), :calf) == [none, :craving(:water), none]
}

test "at a barren lure, its patience is seen to run out before it wanders off" {
  var play = Game(:gateway)
  play.move_lure(:water, 2070)
  thoughts = diary(play, :calf)
  expect thoughts[..3] == [none, :craving(:water), none]
  expect thoughts[3..]
    == List.filled_by(106, ticks => some(Thought.impatience(105 - ticks))) + [none]
}

test "a giraffe that went hungry thinks of leaves until it comes to its lure" {
  var play = Game(:shade)
  play.carry_on()
  while not play.is_waiting() {
    if play.phase is :day(elapsed) { play.move_lure(:water, elapsed / 40 % 2 * 2400) }
    _ = play.tick()
  }

  expect diary(play, :middling) == [:hunger, none, :craving(:salt), none]
  expect diary(play, :tall) == [none, :craving(:water), none]
}
