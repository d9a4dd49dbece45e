// Points, colors and the few strokes that every picture here is made of.
import browser
import math { tau }

pub type Pen = CanvasRenderingContext2D

pub data Point { x: F64 = 0.0, y: F64 = 0.0 }
pub Point is vector

pub fn at(x: F64, y: F64) -> Point { Point { x, y } }
pub fn polar(angle: F64, length: F64) -> Point { at(angle.cos(), angle.sin()) * length }
pub fn Point.length(self) -> F64 { @x.hypot(@y) }
pub fn Point.angle(self) -> F64 { @y.atan2(@x) }
pub fn Point.toward(self, other: Point, share: F64) -> Point { self + (other - self) * share }

pub fn blend(from: F64, to: F64, share: F64) -> F64 { from + (to - from) * share }

pub data Color { r: F64, g: F64, b: F64 }

pub fn hex(code: Int) -> Color {
  Color { r: F64(code >> 16), g: F64((code >> 8) & 255), b: F64(code & 255) }
}

pub fn Color.toward(self, other: Color, share: F64) -> Color {
  Color { r: blend(@r, other.r, share), g: blend(@g, other.g, share), b: blend(@b, other.b, share) }
}

pub fn Color.css(self, opacity: F64 = 1.0) -> Text {
  "rgb({@r.round()} {@g.round()} {@b.round()} / {opacity.to_fixed(3)})"
}

// A number from 0 to 1 that looks random, but is the same on every frame.
pub fn noise(index: Int, channel: Int = 0) -> F64 {
  ((F64(index) * 12.9898 + F64(channel) * 78.233 + 1.0).sin() * 43758.5453).floor_mod(1.0)
}

// Adds an ellipse to the path, so that several can be filled as one shape.
pub fn add_oval(pen: Pen, center: Point, width: F64, height: F64, tilt: F64 = 0.0) {
  start = center + polar(tilt, width)
  pen.move_to(start.x, start.y)
  pen.ellipse(center.x, center.y, width, height, tilt, 0, tau)
}

pub fn oval(pen: Pen, color: Str, center: Point, width: F64, height: F64, tilt: F64 = 0.0) {
  pen.begin_path()
  add_oval(pen, center, width, height, tilt: tilt)
  fill(pen, color)
}

pub fn add_line(pen: Pen, points: [Point]) {
  for i, point in points {
    if i == 0 { pen.move_to(point.x, point.y) } else { pen.line_to(point.x, point.y) }
  }
}

pub fn polygon(pen: Pen, color: Str, corners: [Point]) {
  pen.begin_path()
  add_line(pen, corners)
  fill(pen, color)
}

pub fn fill(pen: Pen, color: Str) {
  pen.fill_style = color
  pen.fill()
}

pub fn stroke(pen: Pen, color: Str, width: F64) {
  pen.stroke_style = color
  pen.line_width = width
  pen.line_cap = :round
  pen.line_join = :round
  pen.stroke()
}

// Fills an outline that's written as an SVG path.
pub fn shape(pen: Pen, color: Str, outline: Str) {
  pen.fill_style = color
  pen.fill(Path2D(outline))
}

// A curve from one point to another, which leans toward a third.
pub data Curve { from: Point, via: Point, to: Point }

pub fn Curve.point(self, share: F64) -> Point {
  @from.toward(@via, share).toward(@via.toward(@to, share), share)
}

pub fn Curve.heading(self, share: F64) -> F64 {
  (@via.toward(@to, share) - @from.toward(@via, share)).angle()
}

// The point that's `offset` to the left of the curve.
pub fn Curve.beside(self, share: F64, offset: F64) -> Point {
  @point(share) + polar(@heading(share) + tau / 4.0, offset)
}

// Fills a band along a curve, which tapers from one width to another.
pub fn ribbon(pen: Pen, color: Str, curve: Curve, first_width: F64, last_width: F64) {
  var left = List<Point>(), right = List<Point>()
  for step in 0..=10 {
    share = F64(step) / 10.0
    half = blend(first_width, last_width, share.pow(0.7)) / 2.0
    left.push(curve.beside(share, half))
    right.push(curve.beside(share, -half))
  }

  polygon(pen, color, left + right.reversed())
}
