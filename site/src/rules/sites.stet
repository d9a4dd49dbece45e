// The groves that can be played, and the planting of their trees.
import json { Json }
import random
import ./neck { Place }
import ./plans { Plan, first_plan }
import ./shapes { Plot, Shape }
import ./twig { Twig }

// The trees that a game is played with, and what's asked of them. Each site has its own record.
pub type Site = shade | gateway | noon | skyline | planned(Plan)
pub Site is Json

// A grove as the player picks it. Each has a button, and one saved game.
pub table Slot | title: Str {
  shade        | "First Shade"
  gateway      | "The Gateway"
  noon         | "The Timekeeper"
  skyline      | "The Long Skyline"
  my_skyline   | "My Skyline"
}

pub Slot is Json

pub fn Slot.next(self) -> Slot? { Slot.all.get(Int(self) + 1) }

// What a slot holds before anything is saved in it.
pub fn Slot.first_site(self) -> Site {
  claim result.slot() == self and result.is_allowed()

  match self {
    :shade => :shade
    :gateway => :gateway
    :noon => :noon
    :skyline => :skyline
    :my_skyline => :planned(first_plan)
  }
}

pub fn Site.slot(self) -> Slot {
  match self {
    :shade => :shade
    :gateway => :gateway
    :noon => :noon
    :skyline => :skyline
    :planned(_) => :my_skyline
  }
}

pub fn Site.is_allowed(self) -> Bool {
  // No grove is won for nothing, and no mark is beyond a perfect trim.
  claim if result { 0 < @mark() <= 100 }
  claim if result {
    if @plots() returns plots { plots.size > 0 }
  }

  if self is :planned(plan) { plan.refusal() is none } else { true }
}

pub fn Site.differs_only_in_mark(self, plan: Plan) -> Bool {
  claim result
    == (self is :planned(planted)
      and planted != plan
      and Plan { ..planted, mark: plan.mark } == plan)

  self is :planned(planted) and planted.row == plan.row and planted.mark != plan.mark
}

pub fn Site.title(self) -> Text { @slot().title }

pub fn Site.width(self) -> Int {
  match self {
    :shade | :noon => 2400
    :gateway => 2900
    :skyline => 4200
    :planned(plan) => plan.width()
  }
}

// The likeness, in percent, that each of the site's sculptures has to reach.
pub fn Site.mark(self) -> Int {
  match self {
    :shade => 90
    :gateway => 85
    :noon => 80
    :skyline => 75
    :planned(plan) => plan.mark
  }
}

// Where each tree stands. One that's in no plot is wild, and is only there to be eaten.
pub fn Site.trunks(self) -> List<Place> {
  match self {
    :shade | :noon => [430, 1200, 1970]
    :gateway => [400, 1150, 1630, 2480]
    :skyline => [420, 1140, 1860, 2340, 3060, 3780]
    :planned(plan) => plan.trunks()
  }
}

pub fn Site.plots(self) -> List<Plot> {
  match self {
    :shade => [@plot(:umbrella, [1])]
    :gateway => [@plot(:arch, [1, 2])]
    :noon => [@plot(:hourglass, [1])]
    :skyline => [@plot(:umbrella, [0]), @plot(:arch, [2, 3]), @plot(:hourglass, [5])]
    :planned(plan) => plan.plots()
  }
}

fn Site.plot(self, shape: Shape, trees: [Int]) -> Plot { Plot(shape, trees, @trunks()) }

fn Site.is_wild(self, tree: Int) -> Bool { not @plots().any(plot => plot.trees.has(tree)) }

pub fn Site.wild_trunks(self) -> List<Place> {
  // There's room beside each for the lures to start.
  claim every trunk in result { 400 <= trunk <= @width() - 400 }

  var found = List<Place>()
  for tree, trunk in @trunks() {
    if @is_wild(tree) { found.push(trunk) }
  }

  found
}

// Twigs grow in staggered rows, and these are how many each row has, from the ground up.
const round_rows: List<Int> = [6, 9, 10, 11, 10, 11, 10, 11, 10, 9, 8, 5]
const upright_rows: List<Int> = [8, 9, 8, 9, 10, 9, 10, 9, 10, 11, 10, 9, 8, 5]
const spreading_rows: List<Int> = [8, 9, 8, 9, 10, 9, 10, 9, 10, 11, 12, 13, 12, 7]
const lowest_row = 110
const row_height = 45
const twig_spacing = 50
const wobble = 4

// Wild trees are sweeter, which draws a wandering giraffe to them until they too turn bitter.
const wild_sweetness = 6

// The same site always has the same trees, so that one attempt can be compared with another.
pub fn Site.plant(self) -> List<Twig> {
  var rng = random.new(@seed())
  var twigs = List<Twig>()
  for tree, trunk in @trunks() {
    is_wild = @is_wild(tree)
    for row, size in @rows_of(tree) {
      for column in 0..size {
        out = (2 * column + 1 - size) * twig_spacing / 2
        twigs.push(Twig {
          tree,
          branch: branch_at(row, out),
          is_wild,
          x: trunk + out + rng.between(-wobble, wobble),
          y: lowest_row + row * row_height + rng.between(-wobble, wobble),
          sweetness: rng.between(10, 13) + (if is_wild { wild_sweetness } else { 0 }),
        })
      }
    }
  }

  twigs
}

// A row is planted with the same trees, whatever its mark.
pub proof fn mark_moves_no_tree(plan: Plan, mark: Int) {
  claim if Site.planned(plan).plant() returns one {
    if Site.planned(Plan { ..plan, mark }).plant() returns other { one == other }
  }
}

// Every plan has The Long Skyline's seed, so that the first plan has its very trees.
table Site.seed(self) -> Int {
  :shade                  => 0
  :gateway                => 1
  :noon                   => 2
  :skyline or :planned(_) => 3
}

fn Site.rows_of(self, tree: Int) -> List<Int> {
  plot = @plots().first_where(plot => plot.trees.has(tree)) else return round_rows
  if plot.shape == :umbrella { spreading_rows } else { upright_rows }
}

// Each pair of rows has an inner and an outer branch on either side of the trunk.
fn branch_at(row: Int, out: Int) -> Int {
  is_right = out > 0 or (out == 0 and row / 2 % 2 == 0)
  is_outer = out.abs() > 110
  row / 2 * 4 + (if is_right { 2 } else { 0 }) + (if is_outer { 1 } else { 0 })
}
