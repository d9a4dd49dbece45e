import ./sites { Site }

fn plot_of(shape: Shape) -> Plot { Plot { shape, x: 1000, trees: [0] } }

test "an umbrella is leafy only on top" {
  plot = plot_of(:umbrella)
  expect plot.contains(1000, 600) and plot.contains(1250, 560) and plot.contains(750, 560)
  expect not plot.contains(1000, 500) and not plot.contains(1200, 150)
}

test "an hourglass has a skirt, a narrow waist and a crown" {
  plot = plot_of(:hourglass)
  expect plot.contains(800, 150) and plot.contains(1020, 340) and plot.contains(1200, 600)
  expect not plot.contains(900, 340) and not plot.contains(1200, 400)
}

test "an arch has two legs and a span, with air between them" {
  plot = plot_of(:arch)
  expect plot.contains(650, 150) and plot.contains(1350, 150) and plot.contains(1000, 600)
  expect not plot.contains(1000, 500) and not plot.contains(850, 150)
}

test "likeness is the share cleared times the share kept, and ignores other trees" {
  (high, low) = (Twig { x: 1000, y: 600 }, Twig { x: 1000, y: 200 })
  twigs = List.filled(3, high)
    + [Twig { ..high, clusters: 0 }, Twig { ..low, clusters: 3 }, Twig { ..low, tree: 1 }]
    + List.filled(4, Twig { ..low, clusters: 0 })
  verdict = plot_of(:umbrella).judge(twigs)
  expect verdict == Verdict { outside: 5, strays: 1, inside: 4, gaps: 1 }
  expect verdict.likeness() == 60
}

test "a twig on the outline may be leafy or bare" {
  plot = plot_of(:umbrella)
  expect [480, 520, 560, 600].map(y => plot.wish(Twig { x: 1000, y }))
    == [:bare, :either, :either, :leafy]
}

test "a wild tree and a bare one score nothing, and a perfect trim scores 100" {
  site = each(Site.all)
  wild = site.plant()
  for plot in site.plots() {
    trimmed = wild.map(twig => Twig { ..twig, clusters: if plot.is_stray(twig) { 0 } else { 1 } })
    expect plot.judge(wild).likeness() == 0
    expect plot.judge(wild.map(twig => Twig { ..twig, clusters: 0 })).likeness() == 0
    expect plot.judge(trimmed).likeness() == 100
  }
}
