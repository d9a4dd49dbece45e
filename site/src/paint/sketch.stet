// The planner's picture: a plan's trees and outlines, as they'd be planted.
import browser
import ./brush { Pen }
import ./guides
import ./trees
import ../rules/plans { Plan }
import ../rules/sites { Site }

// The height that's shown, in centimeters, and the pixels of ground that the counts are written on.
const headroom = 810.0
const ground_depth = 24.0

// Any smaller, and two neighbors' counts would run together.
const least_scale_for_words = 0.09

// The row is as large as fits, and centered. `ratio` is the canvas's pixels to each of the page's.
pub fn draw(pen: Pen, plan: Plan, ratio: F64) {
  (width, height) = (F64(pen.canvas.width) / ratio, F64(pen.canvas.height) / ratio)
  ground = height - ground_depth
  scale = min(width / F64(plan.width()), ground / headroom)
  left = (width - scale * F64(plan.width())) / 2.0

  pen.set_transform(ratio, 0, 0, ratio, 0, 0)
  pen.fill_style = "#a9cfdf"
  pen.fill_rect(0, 0, width, height)
  pen.fill_style = "#e0b25e"
  pen.fill_rect(0, ground - 2.0, width, height)

  site = Site.planned(plan)
  twigs = site.plant()
  pen.save()
  pen.transform(scale, 0, 0, -scale, left, ground)
  trees.draw(pen, site, twigs, twigs.map(twig => F64(twig.clusters)))
  for plot in plan.plots() { guides.draw_plot(pen, plot, twigs, 0, min(0.8 / scale, 6.0)) }
  pen.restore()

  pen.font = "600 11px system-ui, sans-serif"
  pen.text_align = :center
  pen.fill_style = "#3a2417"
  for plot in plan.plots() {
    count = plot.judge(twigs).strays
    pen.fill_text(
      if scale < least_scale_for_words { "{count}" } else { count.with_noun("twig", "twigs") },
      left + scale * F64(plot.x),
      height - 6.0,
    )
  }
}
