import ./sites { Site }
import ./some_plans { many_sites }

test "every twig to clear is either outgrown or at a height that's browsed, and never both" {
  (site, growth) = (each(many_sites()), each(0..=full_growth))
  necks = Member.all.map(member => member.neck(growth, anywhere))
  for plot in site.plots() {
    for twig in site.plant().filter(twig => plot.is_stray(twig)) {
      is_browsed = necks.any(reach => reach.lowest() <= twig.y <= reach.highest())
      expect is_outgrown(plot, twig, growth) != is_browsed
    }
  }
}

test "The Timekeeper never has a warning or an outgrown twig" {
  (plot, twigs, growth) = (Site.noon.plots()[0], Site.noon.plant(), each(0..=full_growth))
  expect shortfall(plot, twigs, growth) is none and warning(plot, twigs, growth) is none
}

test "bare twigs are left out, and gaps don't lower the best likeness" {
  plot = Site.shade.plots()[0]

  // That strips the canopy, and the four twigs that go with the fifth meal.
  twigs = Site.shade.plant().map(twig => {
    Twig { ..twig, clusters: if 109 <= twig.y < 600 { 1 } else { 0 } }
  })

  expect warning(plot, twigs, 0) == Warning { twigs: 4, meals: 6 }
  expect shortfall(plot, twigs, 5) is none
  expect shortfall(plot, twigs, 6) == Shortfall { twigs: 2, best_likeness: 97 }
}
