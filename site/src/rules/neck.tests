const neck = Neck { stand: Stand { x: 1000, facing: :right }, shoulder: 300, length: 200 }

test "a neck reaches exactly as far as it is long" {
  expect neck.reaches(1200, 300) and not neck.reaches(1201, 300)
  expect neck.reaches(1000, 500) and not neck.reaches(1000, 501)
  expect neck.reaches(1120, 460) and not neck.reaches(1121, 460)
}

test "it can't reach behind, too low or too close" {
  expect not neck.reaches(999, 480)
  expect neck.reaches(1150, 234) and not neck.reaches(1150, 233)
  expect neck.reaches(1120, 300) and not neck.reaches(1119, 300)
}

test "turning round mirrors the reach" (ahead: u8, rise: i8) {
  turned = Neck { ..neck, stand: Stand { x: 1000, facing: :left } }
  y = 350 + Int(rise)
  expect turned.reaches(1000 - Int(ahead), y) == neck.reaches(1000 + Int(ahead), y)
}
