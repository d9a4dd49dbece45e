import ./some_plans { many_sites }

fn plot_of(shape: Shape) -> Plot { Plot { shape, x: 1000, trees: [0] } }

test "an umbrella is leafy only on top" {
  plot = plot_of(:umbrella)
  expect plot.contains(1000, 600) and plot.contains(1250, 560) and plot.contains(750, 560)
  expect not plot.contains(1000, 500) and not plot.contains(1200, 150)
}

test "an hourglass has a skirt, a narrow waist and a crown" {
  plot = plot_of(:hourglass)
  expect plot.contains(800, 150) and plot.contains(1020, 340) and plot.contains(1200, 600)
  expect not plot.contains(900, 340) and not plot.contains(1200, 400)
}

test "an arch has two legs and a span, with air between them" {
  plot = plot_of(:arch)
  expect plot.contains(650, 150) and plot.contains(1350, 150) and plot.contains(1000, 600)
  expect not plot.contains(1000, 500) and not plot.contains(850, 150)
}

test "an own shape has a flat bottom, straight sides between its widths, and the hourglass's top" {
  expect Shape.own([100, 300, 0, 20, 200]).half_outline() == [
    (0, 80),
    (100, 80),
    (300, 190),
    (0, 300),
    (20, 410),
    (200, 520),
    (290, 590),
    (230, 680),
    (130, 730),
    (0, 745),
  ]

  // Halfway from 80 to 190 up, it's 200 to either side.
  plot = plot_of(:own([100, 300, 0, 20, 200]))
  expect plot.contains(1199, 135) and plot.contains(801, 135) and plot.contains(1000, 80)
  expect not plot.contains(1201, 135) and not plot.contains(1000, 79)
}

test "likeness is the share cleared times the share kept, and ignores other trees" {
  (high, low) = (Twig { x: 1000, y: 600 }, Twig { x: 1000, y: 200 })
  twigs = List.filled(3, high)
    + [Twig { ..high, clusters: 0 }, Twig { ..low, clusters: 3 }, Twig { ..low, tree: 1 }]
    + List.filled(4, Twig { ..low, clusters: 0 })
  verdict = plot_of(:umbrella).judge(twigs)
  expect verdict == Verdict { outside: 5, strays: 1, inside: 4, gaps: 1 }
  expect verdict.likeness() == 60
}

test "a twig on the outline may be leafy or bare" {
  plot = plot_of(:umbrella)
  expect [480, 520, 560, 600].map(y => plot.wish(Twig { x: 1000, y }))
    == [:bare, :either, :either, :leafy]
}

test "a wild tree and a bare one score nothing, and a perfect trim scores 100" {
  site = each(many_sites())
  wild = site.plant()
  for plot in site.plots() {
    trimmed = wild.map(twig => Twig { ..twig, clusters: if plot.is_stray(twig) { 0 } else { 1 } })
    expect plot.judge(wild).likeness() == 0
    expect plot.judge(wild.map(twig => Twig { ..twig, clusters: 0 })).likeness() == 0
    expect plot.judge(trimmed).likeness() == 100
  }
}

// The angle that the whole outline turns through, seen from a point, is a full turn only inside it.
fn winds_round(shape: Shape, x: F64, y: F64) -> Bool {
  right = shape.half_outline()
  corners = right + right.reversed().map(((out, up)) => (-out, up))
  var angle = 0.0
  for i in 1..corners.size {
    (x1, y1) = (F64(corners[i - 1].0) - x, F64(corners[i - 1].1) - y)
    (x2, y2) = (F64(corners[i].0) - x, F64(corners[i].1) - y)
    angle += (x1 * y2 - y1 * x2).atan2(x1 * x2 + y1 * y2)
  }

  angle.abs() > 3.0
}

test "the judge and the dotted line agree, to within two centimeters of the line" {
  plot = plot_of(
    each<Shape>(:umbrella, :hourglass, :arch, :own([300, 0, 300, 0, 300]), :own([0, 0, 20, 300, 0]))
  )
  for x in -560..=560 by 14 {
    for y in 0..800 by 11 {
      // An own shape can taper to a sliver that passes between the four corners.
      near = [(-2.0, -2.0), (-2.0, 2.0), (2.0, -2.0), (2.0, 2.0), (0.0, 0.0)]
      inside = near.count(((dx, dy)) => winds_round(plot.shape, F64(x) + dx, F64(y) + dy))
      if inside is 0 | 5 { expect plot.contains(1000 + x, y) == (inside == 5) }
    }
  }
}

test "the band that isn't judged is 28 cm wide on each side of the line" {
  // The inner edge of an arch's leg is upright, 235 from the middle.
  expect [1206, 1207, 1262, 1263].map(x => plot_of(:arch).wish(Twig { x, y: 200 }))
    == [:bare, :either, :either, :leafy]
  expect [508, 509, 564, 565].map(y => plot_of(:umbrella).wish(Twig { x: 1000, y }))
    == [:bare, :either, :either, :leafy]
}
