// The shapes to sculpt, and how a tree is judged against one.
import ./neck { Place }
import ./twig { Twig }

// A twig this close to an outline isn't judged, since giraffes are blunt tools.
const leeway = 28

// The heights at which the player sets an own shape's half-width, from the ground up.
pub const own_heights = [80, 190, 300, 410, 520]
pub type HalfWidths = [Int; 5]
pub const widest_half = 300
pub const half_width_step = 20

// From this height up, an own shape is the hourglass.
const own_crown = 590

pub type Shape = umbrella | hourglass | arch | own(HalfWidths)

pub table Shape.title(self) -> Str {
  :umbrella  => "Umbrella"
  :hourglass => "Hourglass"
  :arch      => "Arch"
  :own(_)    => "Own shape"
}

// The right half of each outline, as (distance from the middle, height). The left half mirrors it.
const umbrella_half: List<(Int, Int)> = [
  (0, 537), (350, 537), (355, 590), (325, 665), (250, 715), (140, 742), (0, 748),
]

const hourglass_half: List<(Int, Int)> = [
  (0, 80),
  (255, 80),
  (250, 175),
  (170, 230),
  (60, 290),
  (40, 340),
  (70, 400),
  (190, 460),
  (280, 500),
  (290, 590),
  (230, 680),
  (130, 730),
  (0, 745),
]

const arch_half: List<(Int, Int)> = [
  (0, 540),
  (100, 520),
  (190, 450),
  (235, 340),
  (235, 80),
  (490, 80),
  (530, 350),
  (530, 590),
  (470, 680),
  (330, 745),
  (0, 730),
]

pub fn Shape.half_outline(self) -> List<(Int, Int)> {
  match self {
    :umbrella => umbrella_half
    :hourglass => hourglass_half
    :arch => arch_half
    :own(half_widths) => [(0, own_heights[0])]
      + List.filled_by(own_heights.size, i => (half_widths[i], own_heights[i]))
      + hourglass_half.filter(((_, height)) => height >= own_crown)
  }
}

// A shape that's to be made at a place in the grove, from the trees that stand there.
pub data Plot { shape: Shape, x: Int, trees: List<Int> }

// It's centered on its trees, which are indexes into `trunks`.
pub fn Plot.new(shape: Shape, trees: [Int], trunks: [Place]) -> Plot {
  Plot { shape, x: trees.sum(tree => Int(trunks[tree])) / trees.size, trees }
}

// Whether a point is inside the outline, which is so if a ray outward from it crosses the outline
// an odd number of times.
pub fn Plot.contains(self, x: Int, y: Int) -> Bool {
  corners = @shape.half_outline()
  out = (x - @x).abs()
  var is_inside = false
  for i in 1..corners.size {
    (x1, y1) = corners[i - 1]
    (x2, y2) = corners[i]
    if (y1 > y) != (y2 > y) and out < x1 + (y - y1) * (x2 - x1) / (y2 - y1) {
      is_inside = not is_inside
    }
  }

  is_inside
}

// What a plot asks of a twig. One that's on the outline, or on another tree, may be either.
pub type Wish = leafy | bare | either

pub fn Plot.wish(self, twig: Twig) -> Wish {
  claim if not @trees.has(twig.tree) { result == :either }

  if not @trees.has(twig.tree) { return :either }
  probes = [(-leeway, 0), (leeway, 0), (0, -leeway), (0, leeway)]
  match probes.count(((dx, dy)) => @contains(twig.x + dx, twig.y + dy)) {
    0 => :bare
    4 => :leafy
    else => :either
  }
}

// Leaves that stick out of the outline, and so have to be eaten.
pub fn Plot.is_stray(self, twig: Twig) -> Bool { twig.clusters > 0 and @wish(twig) == :bare }

// A bare twig inside the outline, which has to grow back.
pub fn Plot.is_gap(self, twig: Twig) -> Bool { twig.clusters == 0 and @wish(twig) == :leafy }

// Of the twigs outside the outline, `strays` are leafy. Of those inside it, `gaps` are bare.
pub data Verdict { outside: Size, strays: Size, inside: Size, gaps: Size }

pub fn Plot.judge(self, twigs: [Twig]) -> Verdict {
  spec outside = twigs.filter(twig => @wish(twig) == :bare)
  spec inside = twigs.filter(twig => @wish(twig) == :leafy)
  claim result.outside == outside.size and result.strays == outside.count(twig => twig.clusters > 0)
  claim result.inside == inside.size and result.gaps == inside.count(twig => twig.clusters == 0)

  Verdict {
    outside: twigs.count(twig => @wish(twig) == :bare),
    strays: twigs.count(twig => @is_stray(twig)),
    inside: twigs.count(twig => @wish(twig) == :leafy),
    gaps: twigs.count(twig => @is_gap(twig)),
  }
}

// The share that's been cleared outside, times the share that's been kept inside. So a wild tree
// and a bare one both score nothing.
pub fn Verdict.likeness(self) -> Int {
  spec is_possible = @strays <= @outside and @gaps <= @inside
  spec score = (@outside - @strays) * (@inside - @gaps)
  spec best = @outside * @inside

  // It's a percentage that's rounded down, so no mark is reached by rounding.
  claim if is_possible and best > 0 { result * best <= 100 * score < (result + 1) * best }

  // Doing nothing scores nothing, as does eating everything, and only a perfect trim scores 100.
  claim if @strays == @outside or @gaps == @inside { result == 0 }
  claim if is_possible {
    0 <= result <= 100 and (result == 100) == (best > 0 and @strays == 0 and @gaps == 0)
  }

  if @outside == 0 or @inside == 0 { return 0 }
  100 * (@outside - @strays) * (@inside - @gaps) / (@outside * @inside)
}
