test "lengths and lists of names read properly" {
  expect [meters(585), meters(205), meters(98)] == ["5.85 m", "2.05 m", "0.98 m"]
  expect names([:calf]) == "Toto" and names([:tall, :calf]) == "Juma and Toto"
  expect names(Member.all) == "Juma, Amara and Toto"
}

// Each different thing that's said about the calf in a day, in order.
fn diary(take play: Game) -> List<Text> {
  var lines: List<Text> = [doing(play, play.herd[2])]
  play.carry_on()
  while not play.is_waiting() {
    _ = play.tick()
    line = doing(play, play.herd[2])
    if not play.is_waiting() and not lines.has(line) { lines.push(line) }
  }

  lines
}

test "an ordinary day is told in order" {
  expect diary(Game(:shade))[1..]
    == ["Heading for the water", "Drinking", "Browsing by the water", "Full", "Digesting"]
}

test "a lure with no leaves beside it is reported, and so is the wandering that follows" {
  var play = Game(:gateway)
  play.move_lure(:water, 2070)
  expect diary(play)[..5] == [
    "Wants water, with 0 tasty twigs there",
    "Heading for the water",
    "Drinking",
    "Browsing by the water",
    "Nothing tasty by the water",
  ]
  expect diary(play)[5] == "Has wandered off to feed"
}

test "the advice names who is about to wander off, and the next dawn who went hungry" {
  var play = Game(:gateway)
  expect advice(play).starts_with("Two trees make one arch.")
  play.move_lure(:water, 2070)
  play.carry_on()
  while play.herd[2].activity != :sulking { _ = play.tick() }
  expect advice(play).contains("Toto will wander off") and not advice(play).contains("Juma")

  // Amara and Toto are led back and forth until the day is over.
  while not play.is_waiting() {
    if play.phase is :day(elapsed) { play.move_lure(:water, elapsed / 40 % 2 * 2900) }
    _ = play.tick()
  }

  expect advice(play).starts_with("Amara and Toto went hungry")
  expect doing(play, play.herd[2]) == "Too hungry to come for water"
}

test "a warning of one twig doesn't speak of the first" {
  expect warning(Warning { twigs: 1, meals: 2 }) == "Toto will outgrow 1 twig after 2 full meals"
}
