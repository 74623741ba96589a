// The light that everything in the scene shares.
import shading { Rgb, Vec2, rgb, smoothstep, vec2 }

// `sunward` points to the sun across the map, and is longer when that's low. `time` is in seconds
// of play, and `pixel` is how many meters one of the canvas's pixels covers. `dot` is the same for
// one of the page's, which is larger on a sharp screen.
pub data Light { sun: Rgb, sky: Rgb, sunward: Vec2, time: F32, pixel: F32, dot: F32 }

pub fn Light.new(time: F32, pixel: F32, dot: F32) -> Light {
  Light {
    sun: rgb(1.0, 0.86, 0.64),
    sky: rgb(0.3, 0.42, 0.56),
    sunward: vec2(-0.8, -0.7),
    time,
    pixel,
    dot,
  }
}

// How a matt surface looks, given the way that it slopes upward.
pub fn Light.on(self, color: Rgb, slope: Vec2 = Vec2.zero()) -> Rgb {
  color * (@sky + @sun * shading.clamp(0.85 - slope.dot(@sunward), 0, 1.6))
}

// How much of a pixel a shape covers, given how many meters outside its edge the pixel is.
pub fn Light.cover(self, outside: F32) -> F32 { smoothstep(@pixel * 0.7, @pixel * -0.7, outside) }

// This fades a pattern out as its features, of this size, become too small for the pixels.
pub fn Light.detail(self, meters: F32) -> F32 { smoothstep(meters, meters * 0.3, @pixel) }

pub fn Light.foam(self) -> Rgb { @on(rgb(1, 1, 1)) }
