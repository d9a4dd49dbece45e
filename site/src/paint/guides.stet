// What helps the player to aim: each shape's outline, and each giraffe's reach.
import browser
import math { pi }
import ./brush { Color, Pen, Point, add_line, add_oval, at, fill, hex, stroke }
import ./trees { place_of }
import ../rules/game { Game }
import ../rules/herd { Growth, Member }
import ../rules/outgrown { is_outgrown }
import ../rules/shapes { Plot, Shape, Verdict }
import ../rules/twig { Twig }

const ink = "rgb(40 24 12 / 0.55)"

// These match the giraffes' cards in cards.css.
fn color_of(member: Member) -> Color {
  match member {
    :tall => hex(0xc9a8ff)
    :middling => hex(0xff9f5a)
    :calf => hex(0xffe94f)
  }
}

// The whole outline, with its middle at x = 0.
pub fn outline_of(shape: Shape) -> List<Point> {
  right = shape.half_outline().map(((x, y)) => at(F64(x), F64(y)))
  right + right.reversed().map(point => at(-point.x, point.y))
}

// `unit` is the size of a screen's pixel, or near it, so that lines look the same in any grove.
pub fn draw_plot(pen: Pen, plot: Plot, twigs: [Twig], growth: Growth, unit: F64) {
  draw_outline(pen, plot, unit)
  draw_rings(pen, twigs.filter(twig => plot.is_gap(twig)), unit)
  draw_squares(pen, twigs.filter(twig => is_outgrown(plot, twig, growth)), unit)
  if is_time_for_crosses(plot.judge(twigs)) {
    edible = twigs.filter(twig => plot.is_stray(twig) and not is_outgrown(plot, twig, growth))
    draw_crosses(pen, edible, unit)
  }
}

// Crosses all over a tree that has hardly been touched would only be clutter, so they wait until
// at most two fifths of its twigs to clear are left.
fn is_time_for_crosses(verdict: Verdict) -> Bool { 5 * verdict.strays <= 2 * verdict.outside }

fn draw_outline(pen: Pen, plot: Plot, unit: F64) {
  pen.begin_path()
  add_line(pen, outline_of(plot.shape).map(point => point + at(F64(plot.x), 0.0)))
  pen.set_line_dash([7.0 * unit, 7.0 * unit])
  stroke_boldly(pen, "white", 2.0 * unit)
  pen.set_line_dash([0.0])
}

fn draw_rings(pen: Pen, twigs: [Twig], unit: F64) {
  pen.begin_path()
  for twig in twigs { add_oval(pen, place_of(twig), 14.0, 14.0) }
  stroke_boldly(pen, "white", 1.5 * unit)
}

fn draw_squares(pen: Pen, twigs: [Twig], unit: F64) {
  pen.begin_path()
  for twig in twigs { pen.rect(twig.x - 11, twig.y - 11, 22, 22) }
  stroke(pen, ink, 2.0 * unit)
  fill(pen, "#b4b4b4")
}

fn draw_crosses(pen: Pen, twigs: [Twig], unit: F64) {
  pen.begin_path()
  for twig in twigs {
    for arm in [at(8.0, 8.0), at(8.0, -8.0)] {
      add_line(pen, [place_of(twig) - arm, place_of(twig) + arm])
    }
  }

  stroke(pen, "white", 4.4 * unit)
  stroke(pen, "#e0271c", 2.2 * unit)
}

fn stroke_boldly(pen: Pen, color: Str, width: F64) {
  stroke(pen, ink, width * 2.0)
  stroke(pen, color, width)
}

// All that a giraffe can reach as it shuffles from one end of its patch to the other.
pub fn draw_reach(pen: Pen, play: Game, member: Member, unit: F64) {
  necks = play.necks_at_lure(member)
  reach = necks[0]
  middle = F64(reach.stand.x + necks[necks.size - 1].stand.x) / 2.0
  shuffle = middle - F64(reach.stand.x)
  (outer, inner, dip) =
    (F64(reach.length), F64(reach.nearest()), F64(reach.lowest() - reach.shoulder))

  pen.save()
  pen.translate(middle, reach.shoulder)
  pen.scale(reach.stand.facing.sign, 1)
  pen.begin_path()
  pen.move_to(-shuffle, outer)
  pen.arc(shuffle, 0, outer, pi / 2.0, (dip / outer).asin(), counterclockwise: true)
  pen.arc(-shuffle, 0, inner, (dip / inner).asin(), pi / 2.0)
  pen.close_path()
  pen.restore()
  fill(pen, color_of(member).css(opacity: 0.26))
  stroke_boldly(pen, color_of(member).css(), 1.8 * unit)
  draw_label(pen, member, at(middle, F64(reach.highest())), unit)
}

fn draw_label(pen: Pen, member: Member, place: Point, unit: F64) {
  pen.save()
  pen.translate(place.x, place.y)
  pen.scale(unit, -unit)
  pen.begin_path()
  pen.round_rect(-23, -8, 46, 16, 8)
  fill(pen, color_of(member).css())
  pen.font = "600 11px system-ui, sans-serif"
  pen.text_align = :center
  pen.fill_style = "#3a2417"
  pen.fill_text(member.title, 0, 4)
  pen.restore()
}
