// The water trough and the salt lick.
import browser
import ./brush { Pen, at, oval, shape }
import ../rules/game { Game, Lure }

pub fn draw(pen: Pen, play: Game, clock: F64) {
  for lure in Lure.all {
    pen.save()
    pen.translate(play.place_of(lure), -36)
    oval(pen, "rgb(80 50 20 / 0.28)", at(0.0, 0.0), 78.0, 11.0)
    if lure == :water { draw_trough(pen, clock) } else { draw_salt(pen) }
    pen.restore()
  }
}

fn draw_trough(pen: Pen, clock: F64) {
  shape(pen, "#6b4528", "M-70 48L-58 2Q0-10 58 2L70 48Z")
  shape(pen, "#4d3019", "M-65 28Q0 14 65 28L63 21Q0 7-63 21Z")
  oval(pen, "#8d6239", at(0.0, 48.0), 70.0, 17.0)
  oval(pen, "#3f9fd4", at(0.0, 48.0), 62.0, 12.5)
  oval(pen, "#b5e6fb", at(-16.0 + 7.0 * clock.sin(), 51.0), 22.0, 2.6)
  oval(pen, "#b5e6fb", at(22.0 - 5.0 * clock.sin(), 45.0), 12.0, 1.8)
}

fn draw_salt(pen: Pen) {
  oval(pen, "#7d6a58", at(0.0, 6.0), 60.0, 13.0)
  shape(pen, "#f6c3c4", "M-40 8L-44 48L-14 66L34 62L44 44L40 10L6 2Z")
  shape(pen, "#dd8f9c", "M6 2L4 40L44 44L40 10Z")
  shape(pen, "#fff1ec", "M-44 48L-14 66L34 62L44 44L4 40Z")
  oval(pen, "#f3cfcd", at(-2.0, 54.0), 18.0, 5.0)
}
