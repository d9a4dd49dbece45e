const fresh = Twig { x: 0, y: 200, sweetness: 12 }

fn after_nights(twig: Twig, nights: Int, parents: Int = 0) -> Twig {
  var later = twig
  for _ in 0..nights { later = later.overnight(parents) }
  later
}

test "thorns put the calf off most, and bitterness puts everyone off alike" {
  armed = Twig { ..fresh, thorns: 2, bitterness: 3 }
  expect Member.all.map(member => armed.taste(member)) == [4, 2, 0]
  expect armed.is_appetizing(:middling) and not armed.is_appetizing(:calf)
}

test "a bud survives a first browse, but not the stripping of a bitter or thorny twig" {
  expect fresh.bitten().has_bud
  expect not Twig { ..fresh, bitterness: 1 }.bitten().has_bud
  expect not Twig { ..fresh, thorns: 1 }.bitten().has_bud
  expect Twig { ..fresh, thorns: 1, clusters: 2 }.bitten().has_bud
}

test "a wild tree's buds survive anything" (twig: Twig) {
  expect Twig { ..twig, is_wild: true, has_bud: true, clusters: 1 }.bitten().has_bud
}

test "a browsed twig comes back thorny and twice as thick on the third night" {
  browsed = fresh.bitten().alarmed().alarmed().alarmed().alarmed()
  expect after_nights(browsed, 1) is Twig { clusters: 0, thorns: 1, bitterness: 1, .. }
  expect after_nights(browsed, 2) is Twig { clusters: 0, thorns: 1, bitterness: 0, .. }
  expect after_nights(browsed, 3) is Twig { clusters: 2, thorns: 1, .. }
  expect after_nights(browsed, 7) is Twig { clusters: 2, thorns: 0, .. }
}

test "a twig that nobody browses stays as it is" {
  expect after_nights(fresh, 40) is Twig { clusters: 1, thorns: 0, bitterness: 0, .. }
}

test "a twig with no bud stays bare until a neighbor seeds it, which is sooner in a hole" {
  dead = Twig { ..fresh, clusters: 0, has_bud: false }
  expect after_nights(dead, 40).clusters == 0
  expect after_nights(dead, 11, parents: 2).clusters == 0
  expect after_nights(dead, 12, parents: 2) is Twig { clusters: 1, has_bud: true, .. }
  expect [3, 4].map(nights => Int(after_nights(dead, nights, parents: 3).clusters)) == [0, 1]
}

test "the worst defenses wear off in twelve quiet nights" (twig: Twig) {
  quiet = Twig { ..twig, was_browsed_today: false }
  expect after_nights(quiet, 12) is Twig { thorns: 0, bitterness: 0, .. }
}
