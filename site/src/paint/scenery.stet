// The sky and the plain. They're drawn in a frame of their own, with y pointing down, so that they
// look the same behind a grove of any width.
import browser
import math { pi }
import ./brush { Pen, add_oval, at, fill, hex, noise, oval, shape, stroke }
import ./daylight { Light }

pub const width = 1200.0
pub const height = 500.0

// The trees stand on this line.
pub const ground = 424.0

const horizon = 372.0

const mountain = "M380 374C520 350 600 286 690 236Q712 222 740 228L776 224Q800 222 820 238"
  + "C900 296 960 312 1010 304Q1030 300 1050 314C1100 346 1150 356 1210 362V374Z"

const snow = "M662 252L690 236Q712 222 740 228L776 224Q800 222 820 238L842 254L812 249L806 264"
  + "L782 247L768 266L748 248L728 262L716 247L690 262L694 248Z"

const hills =
  "M0 344C80 322 150 330 230 348S400 352 480 362S700 350 820 362S1100 348 1200 356V376H0Z"

pub fn draw(pen: Pen, light: Light, hour: F64, seconds: F64) {
  draw_sky(pen, light)
  if hour <= 1.2 {
    draw_sun(pen, light, hour)
  } else if hour > 1.8 {
    draw_sun(pen, light, hour - 2.0)
  }

  draw_clouds(pen, light, seconds)
  draw_birds(pen, light, seconds)
  draw_distance(pen, light)
  draw_plain(pen, light)
}

fn draw_sky(pen: Pen, light: Light) {
  sky = pen.create_linear_gradient(0, 0, 0, horizon)
  sky.add_color_stop(0, light.zenith.css())
  sky.add_color_stop(
    0.5,
    light.zenith
      .toward(light.horizon, 0.55)
      .toward(hex(0xffffff), 0.3 * (1.0 - light.darkness))
      .css(),
  )
  sky.add_color_stop(0.9, light.horizon.css())
  pen.fill_style = sky
  pen.fill_rect(0, 0, width, horizon + 2.0)
  if light.darkness < 0.3 { return }

  pen.begin_path()
  for i in 0..90 {
    size = 0.6 + noise(i, channel: 2)
    add_oval(pen, at(noise(i) * width, noise(i, channel: 1) * 300.0), size, size)
  }

  fill(pen, hex(0xffffff).css(opacity: light.darkness))
}

// The sun is the game's clock. It's just up at dawn, and just short of setting at dusk.
fn draw_sun(pen: Pen, light: Light, hour: F64) {
  center = at(400.0 + 400.0 * hour, brush.blend(196.0, 338.0, hour) - 200.0 * (pi * hour).sin())
  for ring in reverse 1..=3 {
    radius = 34.0 + F64(ring * ring) * 9.0
    oval(pen, light.sun.css(opacity: 0.16 * (1.0 - light.darkness)), center, radius, radius)
  }

  oval(pen, light.sun.css(), center, 34.0, 34.0)
}

fn draw_clouds(pen: Pen, light: Light, seconds: F64) {
  pen.begin_path()
  for i in 0..6 {
    drift = seconds * (2.0 + 3.0 * noise(i, channel: 3))
    middle = at((F64(i) * 270.0 + drift).floor_mod(width + 300.0) - 150.0, 30.0 + noise(i) * 130.0)
    size = 50.0 + 50.0 * noise(i, channel: 4)
    add_oval(pen, middle, size, 7.0)
    add_oval(pen, middle + at(-size * 0.25, -8.0), size * 0.45, 10.0)
    add_oval(pen, middle + at(size * 0.25, -5.0), size * 0.4, 8.0)
  }

  fill(pen, light.horizon.toward(hex(0xffffff), 0.6).css(opacity: 0.55 - 0.45 * light.darkness))
}

fn draw_birds(pen: Pen, light: Light, seconds: F64) {
  lead = (seconds * 22.0 + 330.0).floor_mod(width * 2.0)
  pen.begin_path()
  for i in 0..5 {
    bird = at(lead - F64(i) * 19.0, 46.0 + noise(i, channel: 5) * 26.0)
    flap = 2.5 * (seconds * 6.0 + F64(i)).sin() - 1.0
    brush.add_line(pen, [bird + at(-5.0, flap), bird, bird + at(5.0, flap)])
  }

  stroke(pen, hex(0x3c3a4a).css(opacity: 0.55 * (1.0 - light.darkness)), 1.2)
}

// Whatever is far off takes on the color of the sky.
fn draw_distance(pen: Pen, light: Light) {
  pen.translate(-375, 14)
  shape(pen, hex(0x8583ad).toward(light.horizon, 0.55).css(), mountain)
  shape(pen, hex(0xffffff).toward(light.horizon, 0.4).css(), snow)
  pen.translate(375, -14)
  shape(pen, hex(0x9a8f78).toward(light.horizon, 0.5).css(), hills)

  pen.begin_path()
  for i in 0..16 {
    size = 6.0 + 9.0 * noise(i, channel: 6)
    foot = at((F64(i) + noise(i, channel: 7)) * width / 16.0, horizon + 1.0)
    pen.rect(foot.x - 0.7, foot.y - size, 1.4, size)
    add_oval(pen, foot - at(0.0, size), size, size * 0.24)
  }

  fill(pen, hex(0x6f7448).toward(light.horizon, 0.45).css())
}

fn draw_plain(pen: Pen, light: Light) {
  plain = pen.create_linear_gradient(0, horizon, 0, height)
  plain.add_color_stop(0, hex(0xe6c478).toward(light.horizon, 0.4).css())
  plain.add_color_stop(0.45, "#e0b25e")
  plain.add_color_stop(1, "#c48a42")
  pen.fill_style = plain
  pen.fill_rect(0, horizon, width, height - horizon)

  pen.begin_path()
  for i in 0..26 {
    depth = noise(i, channel: 8)
    patch = at(noise(i, channel: 9) * width, horizon + 8.0 + depth * 115.0)
    add_oval(pen, patch, 30.0 + 70.0 * depth, 1.0 + 3.5 * depth)
  }

  fill(pen, "rgb(255 232 170 / 0.22)")
  draw_grass(pen)
}

fn draw_grass(pen: Pen) {
  pen.begin_path()
  for i in 0..110 {
    depth = noise(i, channel: 10)
    root = at(noise(i, channel: 11) * width, horizon + 14.0 + depth * 116.0)
    tall = 3.0 + 9.0 * depth
    for lean in [-0.5, 0.05, 0.55] {
      brush.add_line(pen, [
        root + at(lean * 3.0, 0.0),
        root + at(lean * tall, lean.abs() * 4.0 - tall),
      ])
    }
  }

  stroke(pen, "rgb(140 100 36 / 0.4)", 1.0)
}

// Night falls on everything that has been drawn so far.
pub fn darken(pen: Pen, light: Light) {
  if light.darkness == 0.0 { return }
  pen.fill_style = hex(0x141840).css(opacity: 0.5 * light.darkness)
  pen.fill_rect(0, 0, width, height)
}
