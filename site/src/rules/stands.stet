// Where a giraffe chooses to stand. Its lure decides the tree and the side, and the leaves decide
// the last few steps.
import ./grove { Grove }
import ./herd { Growth, Member }
import ./neck { Facing, Place, Stand }
import ./sites { Site }

// How far a giraffe shuffles to either side of its lure.
pub const patch_radius = 80

const shuffle_step = 20
const roaming_step = 50

// A giraffe walks this far for one more point of taste.
const walk_per_taste = 90

// A giraffe turns toward the middle of the nearest crown. The two trees of an arch share one.
pub fn facing_at(site: Site, x: Place) -> Facing {
  trunks = site.trunks()
  trunk = trunks.min_by(trunk => (trunk - x).abs()) else panic("a site has no trees")
  middle =
    site.plots().first_where(plot => plot.trees.any(tree => trunks[tree] == trunk))?.x else trunk
  if middle >= x { :right } else { :left }
}

// The stands from which a giraffe browses while it stays by its lure.
pub fn patch(site: Site, lure: Place) -> List<Stand> {
  // There's a stand every 20 cm, up to 80 cm to either side, and all of them face the same way.
  claim result.size == 9
  claim every i, stand in result {
    stand.x == lure - 80 + 20 * i and stand.facing == result[0].facing
  }

  facing = facing_at(site, lure)
  var stands = List<Stand>()
  for offset in -patch_radius..=patch_radius by shuffle_step {
    stands.push(Stand { x: lure + offset, facing })
  }

  stands
}

// The stands that a giraffe considers once it has given up on its lure.
pub fn everywhere(site: Site) -> List<Stand> {
  var stands = List<Stand>()
  for x in roaming_step..site.width() by roaming_step {
    stands.push(Stand { x, facing: facing_at(site, x) })
  }

  stands
}

// The stand with the best leaves for the walk, or none if there's nothing to eat from any.
pub fn best(stands: [Stand], grove: Grove, member: Member, growth: Growth, from: Place) -> Stand? {
  claim match result {
    some(chosen) =>
      stands.has(chosen) and grove.favorite(member, member.neck(growth, chosen)) is not none
    none => every stand in stands { grove.favorite(member, member.neck(growth, stand)) is none }
  }

  offers = stands.filter_map(stand => {
    index = try grove.favorite(member, member.neck(growth, stand))
    (stand, grove.twigs[index].taste(member) * walk_per_taste - (stand.x - from).abs())
  })

  offers.max_by(((_, appeal)) => appeal).map(((stand, _)) => stand)
}

// Where a giraffe goes once it's full: to the shade of the nearest wild tree, a little apart from
// the others, and looking back the way it came. That leaves the sculptures in plain view.
pub fn in_shade(site: Site, member: Member, from: Place) -> Stand {
  trunk = site.wild_trunks().min_by(trunk => (trunk - from).abs()) else panic("no tree is wild")
  facing: Facing = if from >= trunk { :right } else { :left }
  Stand { x: trunk + facing.sign * distance_from_trunk(member), facing }
}

table distance_from_trunk(member: Member) -> Int {
  :tall     => 30
  :middling => 240
  :calf     => 330
}
