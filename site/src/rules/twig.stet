// One twig of an acacia: how it tastes, what a bite does to it, and how it grows back.
import json { Json }
import ./herd { Member }
import ./neck { Place }

pub const most_clusters = 3
pub const most_thorns = 3
pub const most_bitterness = 9

// The nights that a surviving bud takes to sprout.
pub const nights_to_sprout = 3

// The nights that a twig has to be left alone before it sends a shoot to a neighbor.
pub const nights_to_spread = 3

const bitterness_lost_a_night = 3
const longest_rest = 30
const shoot_length = 66

pub type Clusters = Int where 0 <= it <= most_clusters
pub type Thorns = Int where 0 <= it <= most_thorns
pub type Bitterness = Int where 0 <= it <= most_bitterness
pub type Sweetness = Int where 10 <= it <= 20
pub type Nights = Int where 0 <= it <= longest_rest

pub data Twig {
  tree: Int = 0,
  // The twigs of a branch defend themselves together.
  branch: Int = 0,
  // A wild tree's buds are woody, and survive any browsing.
  is_wild: Bool = false,
  x: Place,
  y: Place,
  sweetness: Sweetness = 10,
  clusters: Clusters = 1,
  has_bud: Bool = true,
  thorns: Thorns = 0,
  bitterness: Bitterness = 0,
  was_browsed_today: Bool = false,
  // The nights since it was last bitten or last sprouted.
  rest: Nights = 0,
}

pub Twig is Json

// A giraffe refuses leaves whose taste isn't above zero.
pub fn Twig.taste(self, member: Member) -> Int {
  @sweetness - 2 * @bitterness - member.thorn_cost * @thorns
}

// More thorns or more bitterness always makes a twig less tasty, to every giraffe.
pub proof fn defenses_repel(mild: Twig, armed: Twig, member: Member) {
  require armed.sweetness == mild.sweetness
  require armed.thorns >= mild.thorns and armed.bitterness >= mild.bitterness
  require armed.thorns > mild.thorns or armed.bitterness > mild.bitterness
  claim armed.taste(member) < mild.taste(member)
}

// Taste depends on nothing else: sweeter is always tastier, and an undefended twig is never
// refused.
pub proof fn sweetness_attracts(plain: Twig, sweet: Twig, member: Member) {
  require sweet.thorns == plain.thorns and sweet.bitterness == plain.bitterness
  claim (sweet.taste(member) > plain.taste(member)) == (sweet.sweetness > plain.sweetness)
  claim if plain.thorns == 0 and plain.bitterness == 0 { plain.taste(member) > 0 }
}

pub fn Twig.is_appetizing(self, member: Member) -> Bool { @clusters > 0 and @taste(member) > 0 }

pub fn Twig.shares_branch(self, other: Twig) -> Bool {
  @tree == other.tree and @branch == other.branch
}

// The twig with one cluster fewer. A bud survives a gentle first browse, but a giraffe that has to
// tug the last leaves from among thorns, or from a branch that's already bitter, tears it off.
pub fn Twig.bitten(self) -> Twig {
  require @clusters > 0

  loses_bud = @clusters == 1 and not @is_wild and (@bitterness > 0 or @thorns > 0)
  Twig { ..self, clusters: @clusters - 1, has_bud: @has_bud and not loses_bud, rest: 0 }
}

// The twig after a bite anywhere on its branch.
pub fn Twig.alarmed(self) -> Twig {
  Twig { ..self, bitterness: min(@bitterness + 1, most_bitterness), was_browsed_today: true }
}

// Whether this twig's bud can send a shoot to the other one tonight.
pub fn Twig.can_seed(self, other: Twig) -> Bool {
  claim if result { @has_bud and @tree == other.tree }
  claim if result { (@x - other.x).abs() <= 66 and (@y - other.y).abs() <= 66 }

  (across, up) = ((@x - other.x).abs(), (@y - other.y).abs())
  is_near =
    max(across, up) <= shoot_length and across * across + up * up <= shoot_length * shoot_length
  is_near and @tree == other.tree and @has_bud and @clusters > 0 and @rest >= nights_to_spread
}

// The thornier a browsed branch has become, the more densely its buds sprout.
table density(thorns: Thorns) -> Clusters {
  0     => 1
  1..=2 => 2
  else  => 3
}

// The nights that a twig with no bud stays bare, before a neighbor's shoot can take its place. A
// hole with leaves all round it closes sooner than an edge creeps outward.
fn nights_fallow(parents: Int) -> Int {
  if parents >= 3 { 4 } else { 12 }
}

// The twig on the next morning. `parents` is how many neighbors' buds could send it a shoot.
pub fn Twig.overnight(self, parents: Int) -> Twig {
  claim result.x == @x and result.y == @y and result.shares_branch(self)
  claim result.clusters >= @clusters
  claim if result.clusters > @clusters or result.has_bud { @has_bud or parents > 0 }
  claim if @was_browsed_today { result.thorns == min(@thorns + 1, most_thorns) }
  claim result.bitterness == max(@bitterness - 3, 0)

  // A browsed twig whose bud has survived and rested comes back thicker than a wild one.
  claim if @has_bud and @rest >= 2 and result.thorns > 0 { result.clusters >= 2 }

  var next = Twig {
    ..self,
    thorns: @thorns_by_morning(),
    bitterness: max(@bitterness - bitterness_lost_a_night, 0),
    was_browsed_today: false,
    rest: min(@rest + 1, longest_rest),
  }

  if @has_bud and next.rest >= nights_to_sprout and @clusters < density(next.thorns) {
    next.clusters = density(next.thorns)
    next.rest = 0
  } else if not @has_bud and parents > 0 and next.rest >= nights_fallow(parents) {
    next.clusters = max(@clusters, 1)
    next.has_bud = true
    next.rest = 0
  }

  next
}

// Thorns outlast the bitterness. They only drop from a twig that has been left alone for a while.
fn Twig.thorns_by_morning(self) -> Thorns {
  if @was_browsed_today { return min(@thorns + 1, most_thorns) }
  if @bitterness > 0 or @rest < nights_to_sprout { @thorns } else { max(@thorns - 1, 0) }
}
