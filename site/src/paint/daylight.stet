// The colors of the sky, from one dawn to the next.
import ./brush { Color, blend, hex }
import ../rules/game { Phase, day_ticks, night_ticks }

pub data Light { zenith: Color, horizon: Color, sun: Color, darkness: F64 }

fn light(zenith: Int, horizon: Int, sun: Int, darkness: F64) -> Light {
  Light { zenith: hex(zenith), horizon: hex(horizon), sun: hex(sun), darkness }
}

// The hour runs from 0 at dawn to 1 at dusk, and on to 2 at the next dawn.
const hours: List<(F64, Light)> = [
  (0.0, light(0x8fbcd0, 0xffdfae, 0xfff3cf, 0.0)),
  (0.3, light(0x6fb6dc, 0xf3f0d2, 0xfffbe8, 0.0)),
  (0.7, light(0x78b2d2, 0xfbe8b8, 0xfff4cc, 0.0)),
  (1.0, light(0x8d76a8, 0xffa85c, 0xffe09a, 0.16)),
  (1.25, light(0x161c45, 0x4c4478, 0xffb070, 1.0)),
  (1.7, light(0x161c45, 0x3d4478, 0xffb070, 1.0)),
  (2.0, light(0x8fbcd0, 0xffdfae, 0xfff3cf, 0.0)),
]

pub fn hour_of(phase: Phase) -> F64 {
  match phase {
    :dawn => 0.0
    :day(elapsed) => F64(elapsed) / F64(day_ticks)
    :triumph | :dusk => 1.0
    :night(elapsed) => 1.0 + F64(elapsed) / F64(night_ticks)
  }
}

pub fn light_at(hour: F64) -> Light {
  next = hours.find_where(((later, _)) => later > hour) else return hours[0].1
  (start, from) = hours[next - 1]
  (end, to) = hours[next]
  share = (hour - start) / (end - start)
  Light {
    zenith: from.zenith.toward(to.zenith, share),
    horizon: from.horizon.toward(to.horizon, share),
    sun: from.sun.toward(to.sun, share),
    darkness: blend(from.darkness, to.darkness, share),
  }
}
