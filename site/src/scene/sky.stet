// The time of day. Work is done by daylight, and each tide comes at a different hour.
import shading { Rgb, Vec2, rgb, vec2 }
import ../rules/estuary { Phase }

// `sunward` points to the sun across the map, and is longer when that's low. As `night` goes from
// 0.0 to 1.0, lamps are lit and broken water glows.
pub data Sky { sun: Rgb, ambient: Rgb, sunward: Vec2, night: F32 = 0.0 }

pub const day = Sky {
  sun: rgb(1.0, 0.86, 0.64),
  ambient: rgb(0.3, 0.42, 0.56),
  sunward: vec2(-0.8, -0.7),
}

const sunset = Sky {
  sun: rgb(1.3, 0.64, 0.27),
  ambient: rgb(0.22, 0.26, 0.48),
  sunward: vec2(-1.55, -0.35),
  night: 0.1,
}

const moonlight = Sky {
  sun: rgb(0.1, 0.17, 0.32),
  ambient: rgb(0.04, 0.08, 0.24),
  sunward: vec2(-0.7, 0.6),
  night: 1,
}

const dawn = Sky {
  sun: rgb(0.8, 0.5, 0.46),
  ambient: rgb(0.36, 0.38, 0.66),
  sunward: vec2(-0.4, 1.4),
}

pub fn at(phase: Phase, tide_number: Int) -> Sky {
  if phase is :low_water { day } else { [dawn, day, sunset, moonlight][tide_number.floor_mod(4)] }
}

expect at(:flood, 1) == day and at(:ebb, 3) == moonlight and at(:low_water, 3) == day

pub fn Sky.mix(self, other: Sky, share: F32) -> Sky {
  Sky {
    sun: @sun.mix(other.sun, share),
    ambient: @ambient.mix(other.ambient, share),
    sunward: @sunward.mix(other.sunward, share),
    night: shading.mix(@night, other.night, share),
  }
}
