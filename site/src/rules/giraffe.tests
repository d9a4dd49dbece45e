import ./twig { Twig }

// The middle tree of this site stands at 1200, with wild ones at 430 and 1970.
const site = Site.shade

fn giraffe_at(member: Member, x: Place) -> Giraffe {
  Giraffe { member, stand: Stand { x, facing: :right } }
}

// The twigs that the giraffe bites in a long day, in order.
fn bites(take giraffe: Giraffe, take grove: Grove, lure: Place) -> List<Twig> {
  var eaten = List<Twig>()
  for _ in 0..2000 {
    index = giraffe.act(edit grove, Outlook { site, lure, growth: 0 }) else continue
    eaten.push(grove.twigs[index])
  }

  eaten
}

test "the lure decides the tree and the side, wherever the giraffe starts" {
  start = giraffe_at(:middling, each(100, 1200, 2300))
  from_left = bites(start, Grove(site.plant()), 900)
  from_right = bites(start, Grove(site.plant()), 1500)
  expect from_left.size == 12 and from_left.all(twig => twig.tree == 1 and twig.x < 1200)
  expect from_right.size == 12 and from_right.all(twig => twig.tree == 1 and twig.x > 1200)
}

test "bitter leaves send a giraffe to another tree" {
  twigs = site.plant().map(twig => Twig { ..twig, bitterness: if twig.tree == 1 { 9 } else { 0 } })
  eaten = bites(giraffe_at(:tall, 1000), Grove(twigs), 950)
  expect eaten.size == 16 and eaten.all(twig => twig.tree == 0)
}

test "a hungry giraffe eats half its meal where it wakes, before it comes to the lure" {
  hungry = giraffe_at(:calf, 250).woken(was_fed: false)
  trees = bites(hungry, Grove(site.plant()), 1800).map(twig => twig.tree)
  expect trees == [0, 0, 0, 0, 2, 2, 2, 2]
}

test "a giraffe sulks at a barren lure, and moving the lure renews its patience" {
  var giraffe = Giraffe { ..giraffe_at(:tall, 1000), has_sipped: true }
  var grove = Grove([])
  outlook = Outlook { site, lure: 1000, growth: 0 }
  for _ in 0..50 { _ = giraffe.act(edit grove, outlook) }
  expect giraffe.activity == :sulking and giraffe.patience == full_patience - 49
  giraffe.notice_lure()
  expect giraffe.patience == full_patience
  for _ in 0..200 { _ = giraffe.act(edit grove, outlook) }
  expect giraffe.activity == :resting
}

test "two giraffes that stretch for the last cluster don't both get it" {
  var grove = Grove([Twig { x: 1150, y: 330 }])
  var first = Giraffe { ..giraffe_at(:tall, 1000), activity: :stretching(0, 0) }
  var second = Giraffe { ..giraffe_at(:middling, 1000), activity: :stretching(0, 0) }
  outlook = Outlook { site, lure: 1000, growth: 0 }
  expect first.act(edit grove, outlook) == 0
  expect second.act(edit grove, outlook) is none
  expect grove.meals.total() == 1
}

test "a full giraffe leaves the sculpture, and rests by the nearest wild tree" {
  var giraffe = giraffe_at(:tall, 1500)
  var grove = Grove(site.plant())
  for _ in 0..1000 {
    _ = giraffe.act(edit grove, Outlook { site, lure: 1500, growth: 0 })
  }

  expect giraffe.activity == :resting and giraffe.stand == Stand { x: 1940, facing: :left }
}
