// The small things that bring the picture to life: falling leaflets, blossom and thought bubbles.
import browser
import math { tau }
import ./brush { Pen, Point, add_oval, at, fill, noise, oval, polar, shape }
import ./thoughts { thought_of }
import ./trees { place_of }
import ../rules/game { Game }
import ../rules/giraffe { Giraffe, full_patience }
import ../rules/twig { Twig }

const crumb_seconds = 1.3

// The leaflets that a bite shakes loose.
pub data Crumbs { place: Point, age: F64 = 0.0 }

pub fn Crumbs.is_falling(self) -> Bool { @age < crumb_seconds }

pub fn draw_crumbs(pen: Pen, crumbs: Crumbs) {
  seed = crumbs.place.x.to_int_clamped()
  size = 1.0 - (crumbs.age / crumb_seconds).powi(3)
  pen.begin_path()
  for i in 0..6 {
    thrown = polar(tau * noise(seed, channel: i), 46.0 * crumbs.age.sqrt())
    fallen = at(7.0 * (crumbs.age * 7.0 + F64(i)).sin(), -85.0 * crumbs.age * crumbs.age)
    add_oval(
      pen,
      crumbs.place + thrown + fallen,
      7.0 * size,
      3.0 * size,
      tilt: crumbs.age * 5.0 + F64(i),
    )
  }

  fill(pen, "#b9dc5c")
}

// A finished sculpture comes into flower. `openness` runs from 0 to 1.
pub fn draw_blossom(pen: Pen, twigs: [Twig], openness: F64) {
  pen.begin_path()
  for index, twig in twigs {
    if twig.is_wild or twig.clusters == 0 { continue }
    for i in 0..3 {
      size = 6.0 * (2.0 * openness - noise(index, channel: i)).clamp(0.0, 1.0)
      offset = polar(
        tau * (noise(index, channel: 3) + F64(i) / 3.0),
        8.0 + 16.0 * noise(index, channel: i + 4),
      )
      add_oval(pen, place_of(twig) + offset, size, size)
    }
  }

  fill(pen, "#ffe25c")
}

// A bubble over a giraffe's head, if it has something on its mind that the player should know.
pub fn draw_thought(pen: Pen, play: Game, animal: Giraffe, head: Point, unit: F64) {
  thought = thought_of(play, animal) else return
  pen.save()
  pen.translate(head.x, head.y + 50.0 + 22.0 * unit)
  pen.scale(unit, unit)
  oval(pen, "white", at(0.0, -19.0), 3.0, 3.0)
  oval(pen, "white", at(0.0, 0.0), 14.0, 14.0)
  match thought {
    :hunger => shape(pen, "#3f8444", "M-8-8C-10 4-2 9 8 8C9-2 4-10-8-8Z")
    :impatience(left) => draw_impatience(pen, F64(left) / F64(full_patience))
    :craving(:water) => shape(pen, "#2b8fcb", "M0 10C4 4 7 1 7-3A7 7 0 0 0-7-3C-7 1-4 4 0 10Z")
    :craving(:salt) => shape(pen, "#d9738c", "M-5 7H5L9 2L0-9L-9 2Z")
  }

  pen.restore()
}

// An exclamation mark, in a ring that runs down until the giraffe wanders off.
fn draw_impatience(pen: Pen, share_left: F64) {
  shape(pen, "#b3261e", "M-2.2 8H2.2L1.4-2H-1.4ZM-1.8-4.5H1.8V-8H-1.8Z")
  pen.begin_path()
  pen.arc(0, 0, 12.5, tau / 4.0, tau / 4.0 + tau * share_left)
  brush.stroke(pen, "#b3261e", 2.5)
}
