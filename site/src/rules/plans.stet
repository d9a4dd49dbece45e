// The player's designs for My Skyline, and where their trees stand.
import json { Json }
import ./neck { Place }
import ./shapes { HalfWidths, Plot, Shape, half_width_step, widest_half }
import ./sites { Site }

pub type Piece = wild | umbrella | hourglass | arch | own(HalfWidths)
pub Piece is Json

pub fn Piece.shape(self) -> Shape? {
  match self {
    :wild => none
    :umbrella => Shape.umbrella
    :hourglass => Shape.hourglass
    :arch => Shape.arch
    :own(half_widths) => Shape.own(half_widths)
  }
}

pub fn Piece.title(self) -> Text { @shape()?.title() else "Wild tree" }

pub fn Piece.tree_count(self) -> Int {
  if self == :arch { 2 } else { 1 }
}

// `mark` is the likeness, in percent, that each shape has to reach. A plan may be one that isn't
// allowed, since the planner draws those too. It's a game that can't have one.
pub data Plan { row: List<Piece>, mark: Int }
pub Plan is Json

pub const first_plan = Plan { row: [:umbrella, :wild, :arch, :wild, :hourglass], mark: 75 }

pub const most_trees = 6
pub const lowest_mark = 50
pub const highest_mark = 100
pub const mark_step = 5

const verge = 420
const arch_gap = 480
const neighbor_gap = 720
const least_width = 2400

pub fn Plan.tree_count(self) -> Int { @row.sum(piece => piece.tree_count()) }

// From a piece's first trunk to the next piece's.
fn Piece.stride(self) -> Int {
  if self == :arch { arch_gap + neighbor_gap } else { neighbor_gap }
}

// From the first trunk to the last.
fn Plan.span(self) -> Int { @row.sum(piece => piece.stride()) - neighbor_gap }

pub fn Plan.width(self) -> Int { max(@span() + 2 * verge, least_width) }

pub fn Plan.trunks(self) -> List<Place> {
  // There's room beside every tree for the lures, and for a giraffe in its shade.
  claim every trunk in result { 420 <= trunk <= @width() - 420 }

  var found = List<Place>()
  var x = (@width() - @span()) / 2
  for piece in @row {
    found.push(x)
    if piece == :arch { found.push(x + arch_gap) }
    x += piece.stride()
  }

  found
}

// The plot of the piece at a place in the row, or none for a wild tree.
pub fn Plan.plot_at(self, place: Int) -> Plot? {
  piece = @row[place]
  shape = try piece.shape()
  first = @row[..place].sum(earlier => earlier.tree_count())
  trees = List.filled_by(piece.tree_count(), i => first + i)
  Plot(shape, trees, @trunks())
}

pub fn Plan.plots(self) -> List<Plot> {
  // Every piece but a wild tree is judged.
  claim result.size == @row.count(piece => piece != :wild)

  var found = List<Plot>()
  for place in 0..@row.size {
    if @plot_at(place) is some(plot) { found.push(plot) }
  }

  found
}

// How many twigs the piece at a place in the row has to clear on day 1, or none for a wild tree.
pub fn Plan.twigs_to_clear(self, place: Int) -> Int? {
  plot = try @plot_at(place)
  Site.planned(self).plant().count(twig => plot.is_stray(twig))
}

// Only a link or a save can be `off_scale`, with a mark or a half-width that the planner doesn't
// offer.
pub type Refusal =
  | too_many_trees(Int)
  | no_wild_tree
  | no_shape
  | off_scale
  | nothing_to_clear(place: Int)

// Why the plan can't be planted, or none if it can. This is the whole check.
pub fn Plan.refusal(self) -> Refusal? {
  claim (result is none)
    == (@partial_refusal() is none and every place, piece in @row {
      if piece is :own(_) { @twigs_to_clear(place) != 0 }
    })

  // This comes first, since a row from outside may be too long to lay out.
  if @partial_refusal() is some(reason) { return reason }
  for place, piece in @row {
    if piece is :own(_) and @twigs_to_clear(place) == 0 { return :nothing_to_clear(place) }
  }

  none
}

// The part of that check that needs no trees, and so passes an own shape with nothing to clear.
pub fn Plan.partial_refusal(self) -> Refusal? {
  spec trees = @row.size + @row.count(piece => piece == :arch)
  spec has_both = @row.has(:wild) and any piece in @row { piece != :wild }
  spec are_widths_on_scale = every piece in @row {
    if piece is :own(half_widths) {
      every half in half_widths { 0 <= half <= 300 and half % 20 == 0 }
    }
  }

  claim (result is none)
    == (2 <= trees <= 6
      and has_both
      and 50 <= @mark <= 100
      and @mark % 5 == 0
      and are_widths_on_scale)

  if @tree_count() > most_trees { return :too_many_trees(@tree_count()) }
  if not @row.has(:wild) { return :no_wild_tree }
  if @row.all(piece => piece == :wild) { return :no_shape }
  if not is_on_scale(@mark, lowest_mark, highest_mark, mark_step) { return :off_scale }
  for piece in @row {
    :own(half_widths) = piece else continue
    if not half_widths.all(half => is_on_scale(half, 0, widest_half, half_width_step)) {
      return :off_scale
    }
  }

  none
}

fn is_on_scale(number: Int, low: Int, high: Int, step: Int) -> Bool {
  low <= number <= high and number % step == 0
}
