// The acacias, drawn in the rules' own centimeters. Each tuft is one leaf cluster.
import browser
import math { tau }
import ./brush {
  Color, Curve, Pen, Point, add_line, add_oval, at, fill, hex, noise, oval, polar, ribbon, stroke,
}
import ../rules/sites { Site }
import ../rules/twig { Twig }

const bitter_leaf = hex(0xc4452a)
const leaf_shadow = hex(0x12301f)
const leaf_shine = hex(0xe9f08c)

// Where a twig's first, second and third clusters sit.
const cluster_offsets = [at(0.0, 0.0), at(-13.0, 16.0), at(15.0, -12.0)]

pub fn place_of(twig: Twig) -> Point { at(F64(twig.x), F64(twig.y)) }

fn bark_of(twig: Twig) -> Text {
  if twig.is_wild { "#8c7a35" } else { "#553a28" }
}

// `fullness` is each twig's number of clusters, which has a fraction while one is unfolding.
pub fn draw(pen: Pen, site: Site, twigs: [Twig], fullness: [F64]) {
  for tree, trunk in site.trunks() {
    draw_wood(pen, F64(trunk), twigs.filter(twig => twig.tree == tree))
  }

  // The shadows all go first, so that a crown reads as one mass.
  for i, twig in twigs { draw_shade(pen, twig, fullness[i]) }
  for i, twig in twigs { draw_leaves(pen, twig, fullness[i]) }
  for twig in twigs { draw_bud_and_thorns(pen, twig) }
}

// Dead wood falls away, so only the limbs that lead to a leaf or a bud are drawn.
fn draw_wood(pen: Pen, trunk_x: F64, twigs: [Twig]) {
  bark = bark_of(twigs.first() else return)
  foot = at(trunk_x, -6.0)
  trunk = Curve { from: foot, via: foot + at(-20.0, 280.0), to: foot + at(6.0, 600.0) }
  oval(pen, "rgb(80 50 20 / 0.2)", foot, 230.0, 17.0)
  ribbon(pen, bark, trunk, 50.0, 7.0)

  var branches = Map<Int, List<Point>>()
  for twig in twigs {
    if twig.clusters > 0 or twig.has_bud {
      branches.get_or_insert(twig.branch, []).push(place_of(twig))
    }
  }

  for _, tips in branches { draw_limb(pen, bark, trunk, tips) }
}

// The higher a limb is, the more steeply it leaves the trunk, which gives an acacia its fan.
fn draw_limb(pen: Pen, bark: Str, trunk: Curve, tips: [Point]) {
  middle = at(tips.sum(tip => tip.x), tips.sum(tip => tip.y)) / F64(tips.size)
  out = middle.x - trunk.from.x
  fork = middle - at(out * 0.2, 34.0)
  start_height = max(fork.y - out.abs() * (0.1 + middle.y / 520.0) - 20.0, 30.0)
  start = trunk.point(min(start_height / 600.0, 1.0))
  via = at(start.x + out * 0.3, brush.blend(start.y, fork.y, 0.7))
  ribbon(pen, bark, Curve { from: start, via, to: fork }, 3.5 + F64(tips.size) * 2.2, 3.5)

  pen.begin_path()
  for tip in tips {
    pen.move_to(fork.x, fork.y)
    pen.quadratic_curve_to(
      brush.blend(fork.x, tip.x, 0.7),
      brush.blend(fork.y, tip.y, 0.25),
      tip.x,
      tip.y,
    )
  }

  stroke(pen, bark, 3.2)
}

// Leaves redden as they turn bitter.
fn color_of(twig: Twig) -> Color {
  green = if twig.is_wild { hex(0x7f9c2f) } else { hex(0x27703f) }
  sunniness = 0.2 * noise(twig.x, channel: twig.y) + F64(twig.y) / 3000.0
  lit = green.toward(leaf_shine, sunniness)
  lit.toward(bitter_leaf, min(F64(twig.bitterness) / 4.5, 0.95))
}

// The middle and the size of each cluster on a twig.
fn tufts(twig: Twig, fullness: F64) -> List<(Point, F64)> {
  var found = List<(Point, F64)>()
  for i, offset in cluster_offsets {
    size = min(fullness - F64(i), 1.0) * (0.9 + 0.3 * noise(twig.x + i, channel: twig.y))

    // A nudge hides the rows that the twigs are planted in.
    nudge = polar(tau * noise(twig.y + i, channel: twig.x + 2), 11.0)
    if size > 0.0 { found.push((place_of(twig) + offset + nudge, size)) }
  }

  found
}

fn draw_shade(pen: Pen, twig: Twig, fullness: F64) {
  pen.begin_path()
  for (middle, size) in tufts(twig, fullness) {
    add_oval(pen, middle - at(0.0, 4.0), 35.0 * size, 28.0 * size)
  }

  fill(pen, color_of(twig).toward(leaf_shadow, 0.45).css())
}

fn draw_leaves(pen: Pen, twig: Twig, fullness: F64) {
  color = color_of(twig)
  for i, (middle, size) in tufts(twig, fullness) {
    tilt = noise(twig.y + i, channel: twig.x) * 0.7 - 0.35
    pen.begin_path()
    add_oval(pen, middle, 30.0 * size, 14.0 * size, tilt: tilt)
    for lobe in [0.45, 1.5, 2.6] {
      add_oval(
        pen,
        middle + at(20.0 * (lobe + tilt).cos(), 12.0 * (lobe + tilt).sin()) * size,
        15.0 * size,
        11.0 * size,
      )
    }

    fill(pen, color.toward(leaf_shine, 0.1 * F64(i)).css())

    pen.begin_path()
    for leaflet in 0..5 {
      angle = 0.3 + F64(leaflet) * 0.62 + tilt
      tip = middle + at(21.0 * angle.cos(), 3.0 + 11.0 * angle.sin()) * size
      add_oval(pen, tip, 6.5 * size, 2.6 * size, tilt: angle)
    }

    fill(pen, color.toward(leaf_shine, 0.3).css())
  }
}

fn draw_bud_and_thorns(pen: Pen, twig: Twig) {
  if twig.clusters == 0 and not twig.has_bud { return }
  place = place_of(twig)

  // Acacia thorns come in pairs.
  pen.begin_path()
  for i in 0..twig.thorns {
    angle = tau * noise(twig.x, channel: twig.y + 1) + 2.1 * F64(i)
    root = place + polar(angle, 8.0)
    add_line(pen, [root + polar(angle - 0.5, 17.0), root, root + polar(angle + 0.5, 17.0)])
  }

  stroke(pen, "#fffaea", 2.6)
  if twig.clusters == 0 {
    oval(pen, "#a83c5e", place, 7.5, 7.5)
    oval(pen, "#ff9db8", place + at(0.0, 1.0), 5.5, 5.5)
  }
}

// One twig by itself at the origin, for the field guide.
pub fn draw_sample(pen: Pen, twig: Twig) {
  ribbon(
    pen,
    bark_of(twig),
    Curve { from: at(-50.0, -42.0), via: at(-10.0, -36.0), to: at(0.0, 0.0) },
    8.0,
    3.0,
  )
  draw_shade(pen, twig, F64(twig.clusters))
  draw_leaves(pen, twig, F64(twig.clusters))
  draw_bud_and_thorns(pen, twig)
}
