import ./neck { Stand }

const reach = Neck { stand: Stand { x: 0, facing: :right }, shoulder: 300, length: 200 }

fn clusters(grove: Grove) -> List<Int> { grove.twigs.map(twig => Int(twig.clusters)) }

test "a giraffe passes over sweeter leaves that are out of reach, thorny or bitter" {
  grove = Grove([
    Twig { x: 201, y: 300, sweetness: 13 },
    Twig { x: 190, y: 300, sweetness: 13, clusters: 0 },
    Twig { x: 180, y: 300, sweetness: 13, bitterness: 2 },
    Twig { x: 170, y: 300, sweetness: 13, thorns: 1 },
    Twig { x: 160, y: 300, sweetness: 11 },
  ])
  expect grove.favorite(:calf, reach) == 4

  // One thorn hardly bothers the tall one.
  expect grove.favorite(:tall, reach) == 3
}

test "a bite turns its branch bitter, so the next is taken from another" {
  var grove = Grove([
    Twig { branch: 0, x: 150, y: 300, sweetness: 12 },
    Twig { branch: 0, x: 160, y: 300, sweetness: 12 },
    Twig { branch: 1, x: 170, y: 300, sweetness: 11 },
  ])
  expect grove.bite(:tall, reach) == 0
  expect grove.bite(:calf, reach) == 2
  expect clusters(grove) == [0, 1, 0]
  expect grove.meals == Meals { tall: 1, calf: 1 }
}

test "a branch becomes too bitter to eat while it still has leaves, and recovers overnight" {
  var grove = Grove(List.filled(8, Twig { x: 150, y: 300 }))
  while grove.bite(:tall, reach) is not none {}
  expect clusters(grove) == [0, 0, 0, 0, 0, 1, 1, 1]
  expect grove.twigs.count(twig => twig.has_bud) == 4
  grove.pass_night()
  expect grove.favorite(:tall, reach) == 5
}

test "shoots creep out from a surviving bud a twig at a time, and never to another tree" {
  bare = Twig { x: 0, y: 300, clusters: 0, has_bud: false }
  var grove = Grove([
    Twig { x: 0, y: 300 },
    Twig { ..bare, x: 50 },
    Twig { ..bare, x: 100 },
    Twig { ..bare, x: -50, tree: 1 },
  ])
  for _ in 0..12 { grove.pass_night() }
  expect clusters(grove) == [1, 1, 0, 0]
  for _ in 0..4 { grove.pass_night() }
  expect clusters(grove) == [1, 1, 1, 0]
}

test "an empty grove has nothing to offer" {
  var grove = Grove([])
  expect grove.bite(:tall, reach) is none
  grove.pass_night()
  expect grove.grown == 0
}
