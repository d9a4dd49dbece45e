// Puts the whole picture together, and remembers what it needs to from one frame to the next.
import browser
import ./brush { Pen }
import ./canvases
import ./daylight
import ./flourishes { Crumbs }
import ./giraffes
import ./guides
import ./lures
import ./pose { Pose }
import ./scenery
import ./trees
import ../rules/game { Bite, Game }
import ../rules/herd { Growth }
import ../rules/sites { Site }
import ../rules/twig { Twig }

const clusters_unfolded_a_second = 1.1

// How the player has chosen to watch. `pace` is how fast the game is running, and 0 is paused.
pub data Viewing { pace: F64, shows_guides: Bool, prefers_stillness: Bool }

pub type Scene {
  // The trees have thousands of shapes and seldom change, so they're kept on a canvas of their own.
  tree_layer: HTMLCanvasElement,
  painted: List<Twig> = [],
  painted_growth: Growth = 0,
  fullness: List<F64> = [],
  is_stale: Bool = false,
  has_outlines: Bool = false,
  reach_opacity: F64 = 1.0,
  lure_places: (Int, Int) = (0, 0),
  seconds_since_lure_moved: F64 = 0.0,
  poses: List<Pose> = [],
  crumbs: List<Crumbs> = [],
  blossom: F64 = 0.0,
  // The clock for clouds, birds and tails, which stops if the player prefers less motion.
  seconds: F64 = 0.0,
}

pub fn Scene.new() -> Scene { Scene { tree_layer: document.create_element("canvas") } }

// A layer that a reset has emptied loses its width, so that the next `draw` paints it again.
pub fn Scene.outlast_resets(self) {
  layer = @tree_layer
  canvases.after_each_reset(layer, () => layer.width = 0)
}

// Moves everything that's only for show. In a hurried game the poses have to keep up.
pub fn Scene.advance(edit self, play: Game, seconds: F64, viewing: Viewing) {
  hurried = seconds * max(viewing.pace, 1.0)
  if not viewing.prefers_stillness { @seconds += seconds }
  @unfold_leaves(play.grove.twigs, hurried)
  if @poses.is_empty() { @poses = play.herd.map(animal => Pose(animal)) }
  for i, animal in play.herd { @poses[i].follow(animal, play, hurried, @seconds) }
  for edit crumbs in @crumbs { crumbs.age += seconds }
  @crumbs.retain(crumbs => crumbs.is_falling())
  @blossom = if play.phase == :triumph { min(@blossom + seconds / 1.5, 1.0) } else { 0.0 }
  @fade_guides(play, seconds, viewing)
}

pub fn Scene.show_bite(edit self, play: Game, bite: Bite) {
  @crumbs.push(Crumbs { place: trees.place_of(play.grove.twigs[bite.twig]) })
}

// The reaches show while the player is planning, and get out of the way once the eating starts.
fn Scene.fade_guides(edit self, play: Game, seconds: F64, viewing: Viewing) {
  has_outlines = viewing.shows_guides and play.phase != :triumph
  if has_outlines != @has_outlines { @is_stale = true }
  @has_outlines = has_outlines

  @seconds_since_lure_moved += seconds
  if @lure_places != (play.water, play.salt) { @seconds_since_lure_moved = 0.0 }
  @lure_places = (play.water, play.salt)

  wanted = match play.phase {
    _ if not has_outlines => 0.0
    :day(_) if viewing.pace > 0.0 and @seconds_since_lure_moved > 1.5 => 0.0
    :night(_) => 0.0
    else => 1.0
  }

  @reach_opacity += (wanted - @reach_opacity).clamp(-4.0 * seconds, 4.0 * seconds)
}

// An eaten cluster is gone at once, but a new one takes a moment to open.
fn Scene.unfold_leaves(edit self, twigs: [Twig], seconds: F64) {
  if @fullness.size != twigs.size { @fullness = twigs.map(twig => F64(twig.clusters)) }
  for i, twig in twigs {
    next = min(@fullness[i] + seconds * clusters_unfolded_a_second, F64(twig.clusters))
    if next != @fullness[i] { @is_stale = true }
    @fullness[i] = next
  }
}

pub fn Scene.draw(edit self, pen: Pen, play: Game) {
  hour = daylight.hour_of(play.phase)
  light = daylight.light_at(hour)
  use_scenery_frame(pen)
  scenery.draw(pen, light, hour, @seconds)

  @refresh_trees(pen.canvas, play)
  pen.reset_transform()
  pen.draw_image(@tree_layer, 0, 0)

  use_grove_frame(pen, play.site)
  if @blossom > 0.0 { flourishes.draw_blossom(pen, play.grove.twigs, @blossom) }
  lures.draw(pen, play, @seconds)
  @draw_herd(pen, play)

  use_scenery_frame(pen)
  scenery.darken(pen, light)
}

fn Scene.draw_herd(self, pen: Pen, play: Game) {
  unit = unit_of(play.site)
  for i, animal in play.herd {
    giraffes.draw(pen, animal, animal.neck(play.growth), @poses[i], @seconds + 1.3 * F64(i))
  }

  for crumbs in @crumbs { flourishes.draw_crumbs(pen, crumbs) }

  pen.global_alpha = @reach_opacity
  for animal in play.herd { guides.draw_reach(pen, play, animal.member, unit) }
  pen.global_alpha = 1

  for i, animal in play.herd {
    flourishes.draw_thought(
      pen,
      play,
      animal,
      @poses[i].mouth_in_grove(animal.neck(play.growth)),
      unit,
    )
  }
}

fn Scene.refresh_trees(edit self, canvas: HTMLCanvasElement, play: Game) {
  layer = @tree_layer
  is_same = @painted == play.grove.twigs and @painted_growth == play.growth
  if layer.width == canvas.width and is_same and not @is_stale { return }

  // Setting a canvas's size also wipes it.
  layer.width = canvas.width
  layer.height = canvas.height
  pen = layer.get_context("2d") else return
  use_grove_frame(pen, play.site)
  trees.draw(pen, play.site, play.grove.twigs, @fullness)
  if @has_outlines {
    for plot in play.site.plots() {
      guides.draw_plot(pen, plot, play.grove.twigs, play.growth, unit_of(play.site))
    }
  }

  @painted = play.grove.twigs
  @painted_growth = play.growth
  @is_stale = false
}

fn unit_of(site: Site) -> F64 { F64(site.width()) / scenery.width }

fn use_scenery_frame(pen: Pen) {
  scale = F64(pen.canvas.width) / scenery.width
  pen.set_transform(scale, 0, 0, scale, 0, 0)
}

// The rules' centimeters, with y pointing up from the ground.
fn use_grove_frame(pen: Pen, site: Site) {
  width = F64(pen.canvas.width)
  scale = width / F64(site.width())
  pen.set_transform(scale, 0, 0, -scale, 0, width * scenery.ground / scenery.width)
}
