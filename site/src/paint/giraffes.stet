// A giraffe, drawn facing right with the ground below its shoulders as the origin. The numbers are
// the tall one's centimeters, and the others are scaled from them.
import browser
import math { pi, tau }
import ./brush {
  Curve, Pen, Point, add_line, at, blend, fill, noise, oval, polar, ribbon, shape, stroke,
}
import ./pose { Pose }
import ../rules/giraffe { Giraffe }
import ../rules/herd { Member }
import ../rules/neck { Neck }

const model_shoulder = 335.0
const head_length = 72.0
const dark = "#3a2417"
const edge = "#9a6428"
const cream = "#fbeccb"

// The trunk of the body, around the shoulders.
const body = "M-12 22C-50 12-90-14-150-24C-186-30-196-72-180-108C-168-134-120-132-84-136"
  + "C-50-140-10-146 16-124C44-100 44-50 30-16C24 6 8 26-12 22Z"

const head = "M-14 0C-14 16 2 22 18 20C30 19 38 12 50 9C60 7 72 8 74 0C76-9 68-13 56-13"
  + "C40-13 26-22 8-21C-6-20-14-12-14 0Z"

// `lane` is how far in front of the trees it walks, and `head_size` makes the calf look young.
data Look { coat: Text, shade: Text, patch: Text, lane: F64, head_size: F64 }

fn look_of(member: Member) -> Look {
  match member {
    :tall => Look {
      coat: "#eebd6a",
      shade: "#b9853f",
      patch: "#7c3f1d",
      lane: 12.0,
      head_size: 1.0,
    }
    :middling => Look {
      coat: "#f7cd7c",
      shade: "#c9964c",
      patch: "#a84e18",
      lane: 26.0,
      head_size: 1.08,
    }
    :calf => Look {
      coat: "#fddc92",
      shade: "#d3a458",
      patch: "#cf7622",
      lane: 36.0,
      head_size: 1.5,
    }
  }
}

pub fn draw(pen: Pen, animal: Giraffe, reach: Neck, stance: Pose, clock: F64) {
  look = look_of(animal.member)
  scale = F64(reach.shoulder) / model_shoulder
  shoulders = at(0.0, stance.shoulder_height(reach) / scale)
  ground = -look.lane / scale
  tilt = -0.3 * stance.stoop
  hips = shoulders + polar(pi + 0.54 + tilt, 170.0)
  chest = shoulders + polar(-pi / 2.0 + tilt, 95.0)

  pen.save()
  pen.translate(stance.x, 0)

  // It's never drawn quite edge on, so that it doesn't blink out as it turns round.
  pen.scale(scale * max(stance.turn.abs(), 0.3).copysign(stance.turn), scale)
  oval(pen, "rgb(80 50 20 / 0.22)", at(-70.0, ground), 135.0, 13.0)

  // A giraffe swings both legs of one side together.
  gait = stance.distance / (42.0 * scale.sqrt())
  draw_leg(pen, look, look.shade, hips, footfall(-128.0, ground, gait + pi, stance), -16.0)
  draw_leg(
    pen,
    look,
    look.shade,
    chest,
    footfall(-14.0 - 50.0 * stance.stoop, ground, gait + pi, stance),
    5.0,
  )
  draw_tail(pen, look, hips + at(-36.0, 36.0), clock)
  draw_leg(pen, look, look.coat, hips, footfall(-164.0, ground, gait, stance), -20.0)
  draw_leg(
    pen,
    look,
    look.coat,
    chest,
    footfall(14.0 + 105.0 * stance.stoop, ground, gait, stance),
    7.0,
  )

  mouth = stance.mouth(reach) / scale
  spine = bend_neck(shoulders, mouth, F64(reach.length) / scale, head_length * look.head_size)
  draw_body(pen, look, shoulders, tilt)
  draw_neck(pen, look, spine)
  draw_head(pen, look, animal, spine.to, mouth, clock)
  pen.restore()
}

fn footfall(x: F64, ground: F64, gait: F64, stance: Pose) -> Point {
  at(x + 46.0 * gait.sin() * stance.swing, ground + 20.0 * max(gait.cos(), 0.0) * stance.swing)
}

fn draw_leg(pen: Pen, look: Look, color: Str, top: Point, hoof: Point, bend: F64) {
  knee = top.toward(hoof, 0.52) + at(bend, 0.0)
  thigh = Curve { from: top, via: top.toward(knee, 0.5) + at(4.0, 0.0), to: knee }
  shin = Curve { from: knee, via: knee.toward(hoof, 0.5), to: hoof }

  // A dark edge keeps the legs from vanishing against the dry grass.
  for (paint, extra) in [(edge, 4.0), (color, 0.0)] {
    ribbon(pen, paint, thigh, 58.0, 15.0 + extra)
    ribbon(pen, paint, shin, 15.0 + extra, 12.0 + extra)
  }

  oval(pen, color, knee, 10.5, 13.0)
  for i in 0..3 {
    spot = thigh.beside(0.42 + 0.17 * F64(i), if i % 2 == 0 { 3.0 } else { -3.0 })
    draw_patch(pen, look, spot, 9.0 - 2.0 * F64(i), i)
  }

  brush.polygon(
    pen,
    dark,
    [at(-7.0, 13.0), at(7.0, 13.0), at(12.0, -2.0), at(-9.0, -2.0)].map(corner => hoof + corner),
  )
}

fn draw_tail(pen: Pen, look: Look, root: Point, clock: F64) {
  tip = root + at(-22.0 + 12.0 * (clock * 2.1).sin(), -104.0)
  ribbon(pen, look.shade, Curve { from: root, via: root + at(-22.0, -24.0), to: tip }, 10.0, 5.0)
  oval(pen, dark, tip - at(0.0, 18.0), 8.0, 26.0, tilt: 0.2 * (clock * 2.1 - 0.8).sin())
}

fn draw_body(pen: Pen, look: Look, shoulders: Point, tilt: F64) {
  pen.save()
  pen.translate(shoulders.x, shoulders.y)
  pen.rotate(tilt)
  shape(pen, look.coat, body)
  pen.clip(Path2D(body), :nonzero)
  for row in 0..4 {
    for column in 0..7 {
      x = 26.0 - 37.0 * F64(column) + 18.0 * F64(row % 2)
      draw_patch(pen, look, at(x, -10.0 - 32.0 * F64(row)), 17.0, row * 7 + column)
    }
  }

  pen.restore()
}

fn draw_patch(pen: Pen, look: Look, middle: Point, size: F64, seed: Int) {
  pen.begin_path()
  add_line(pen, List.filled_by(6, i => {
    angle = tau * (F64(i) + 0.5 * noise(seed, channel: i) + 0.25) / 6.0
    middle + polar(angle, size * (0.72 + 0.24 * noise(seed, channel: i + 9)))
  }))

  pen.close_path()
  fill(pen, look.patch)
  stroke(pen, look.patch, size * 0.2)
}

// The neck and the head are two links from the shoulders to the mouth. For a mouth that's near,
// the neck arches to take up the slack, so it never seems to shrink.
fn bend_neck(shoulders: Point, mouth: Point, length: F64, head_reach: F64) -> Curve {
  gap = (mouth - shoulders).length()
  chord = min(length - head_reach, gap)
  cosine = (chord * chord + gap * gap - head_reach * head_reach) / (2.0 * chord * gap)
  angle = (mouth - shoulders).angle() + cosine.clamp(-1.0, 1.0).acos()
  poll = shoulders + polar(angle, chord)
  arch = 0.5 * max((length - head_reach).powi(2) - chord * chord, 0.0).sqrt()
  via = shoulders.toward(poll, 0.5) + polar(angle + pi / 2.0, arch)
  Curve { from: shoulders + at(-4.0, -34.0), via, to: poll }
}

fn draw_neck(pen: Pen, look: Look, spine: Curve) {
  pen.begin_path()
  add_line(pen, List.filled_by(9, i => {
    share = 0.28 + 0.085 * F64(i)
    spine.beside(share, neck_width(share) / 2.0 + 1.0)
  }))

  stroke(pen, look.patch, 10.0)
  ribbon(pen, edge, spine, neck_width(0.0) - 4.0, neck_width(1.0) + 5.0)
  ribbon(pen, look.coat, spine, neck_width(0.0), neck_width(1.0))
  oval(pen, look.coat, spine.from, neck_width(0.0) / 2.0, neck_width(0.0) / 2.0)
  for i in 0..8 {
    share = F64(i) * 0.118
    width = neck_width(share)
    side = if i % 2 == 0 { 1.0 } else { -1.0 }
    draw_patch(pen, look, spine.beside(share, side * width * 0.17), width * 0.25, i + 40)
    draw_patch(pen, look, spine.beside(share, -side * width * 0.3), width * 0.14, i + 60)
  }
}

fn neck_width(share: F64) -> F64 { blend(76.0, 28.0, share.pow(0.7)) }

fn draw_head(pen: Pen, look: Look, animal: Giraffe, poll: Point, mouth: Point, clock: F64) {
  pen.save()
  pen.translate(poll.x, poll.y)
  pen.rotate((mouth - poll).angle())
  pen.scale(look.head_size, look.head_size)
  draw_horn(pen, look.shade, at(12.0, 14.0))
  draw_horn(pen, look.coat, at(1.0, 14.0))

  is_chewing = animal.activity is :chewing(_) | :resting
  jaw = if is_chewing { 2.5 + 2.5 * (clock * 14.0).sin() } else { 0.0 }
  if animal.activity is :stretching(_, _) | :sipping(_) {
    oval(pen, "#5b4a7a", at(76.0, -7.0), 12.0, 3.5, tilt: 0.3 * (clock * 16.0).sin())
  }

  oval(pen, look.shade, at(50.0, -11.0 - jaw), 20.0, 5.0, tilt: -0.04 * jaw)
  outline(pen, head)
  shape(pen, look.coat, head)
  oval(pen, "#b98250", at(63.0, -2.0), 12.0, 10.0)
  oval(pen, dark, at(66.0, 3.0), 3.0, 1.6, tilt: -0.4)
  draw_patch(pen, look, at(12.0, -11.0), 6.0, 3)
  draw_patch(pen, look, at(27.0, -9.0), 4.0, 5)

  is_blinking = clock.floor_mod(3.7) < 0.13
  oval(pen, dark, at(22.0, 7.0), 5.0, if is_blinking { 1.0 } else { 5.0 })
  if not is_blinking { oval(pen, "white", at(23.5, 8.8), 1.6, 1.6) }

  ear = 2.75 + 0.25 * (clock * 1.3).sin().powi(9)
  oval(pen, look.shade, at(-6.0, 9.0) + polar(ear, 16.0), 18.0, 8.0, tilt: ear)
  oval(pen, cream, at(-6.0, 9.0) + polar(ear, 17.0), 12.0, 4.0, tilt: ear)
  pen.restore()
}

fn draw_horn(pen: Pen, color: Str, root: Point) {
  tip = root + at(-8.0, 26.0)
  pen.begin_path()
  add_line(pen, [root, tip])
  stroke(pen, color, 7.0)
  oval(pen, dark, tip, 5.5, 5.5)
}

fn outline(pen: Pen, path: Str) {
  pen.stroke_style = edge
  pen.line_width = 4
  pen.stroke(Path2D(path))
}
