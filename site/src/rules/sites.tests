import ./herd { Member }
import ./neck { Stand }
import ./some_plans { drawn_plan, many_sites }

const anywhere = Stand { x: 0, facing: :right }

test "every twig that has to go is within the height of some giraffe's reach" {
  site = each(many_sites())
  necks = Member.all.map(member => member.neck(0, anywhere))
  for plot in site.plots() {
    for twig in site.plant().filter(twig => plot.is_stray(twig)) {
      expect necks.any(reach => reach.lowest() <= twig.y < reach.highest())
    }
  }
}

test "every tree has buds that are too high to be eaten, so none can be killed" {
  site = each(many_sites())
  top = Member.tall.neck(0, anywhere).highest()
  for tree in 0..site.trunks().size {
    expect site.plant().any(twig => twig.tree == tree and twig.y > top)
  }
}

test "every twig has a neighbor above it or beside it that could seed it" {
  twigs = Site.shade.plant().map(twig => Twig { ..twig, rest: 9 })
  for twig in twigs {
    expect twigs.count(parent => parent != twig and parent.can_seed(twig)) >= 2
  }
}

test "a row has the same trees whatever its mark" (seed: u16) {
  plan = drawn_plan(seed)
  expect Site.planned(Plan { ..plan, mark: 50 }).plant()
    == Site.planned(Plan { ..plan, mark: 100 }).plant()
}

test "an own shape has the hourglass's tree" {
  with_own = Plan { ..first_plan, row: [:umbrella, :wild, :arch, :wild, :own([40; 5])] }
  expect Site.planned(with_own).plant() == Site.skyline.plant()
}
