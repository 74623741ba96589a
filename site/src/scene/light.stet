// The light that everything in the scene shares.
import shading { Rgb, Vec2, rgb, smoothstep, vec2 }
import ./sky { Sky }

// `time` is in seconds of play. `pixel` is how many meters one of the canvas's pixels covers, and
// `dot` is the same for one of the page's, which is larger on a sharp screen. `is_turned` says that
// the river runs up the window.
pub data Light { sky: Sky, time: F32, pixel: F32, dot: F32, is_turned: Bool }

// A movement across the map, as the page's pixels to the right and down.
pub fn Light.to_window(self, meters: Vec2) -> Vec2 {
  (if @is_turned { vec2(meters.y, -meters.x) } else { meters }) / @dot
}

// How a matt surface looks, given the way that it slopes upward.
pub fn Light.on(self, color: Rgb, slope: Vec2 = Vec2.zero()) -> Rgb {
  color * (@sky.ambient + @sky.sun * shading.clamp(0.85 - slope.dot(@sky.sunward), 0, 1.6))
}

// How much of a pixel a shape covers, given how many meters outside its edge the pixel is.
pub fn Light.cover(self, outside: F32) -> F32 { smoothstep(@pixel * 0.7, @pixel * -0.7, outside) }

// This fades a pattern out as its features, of this size, become too small for the pixels.
pub fn Light.detail(self, meters: F32) -> F32 { smoothstep(meters, meters * 0.3, @pixel) }

pub fn Light.foam(self) -> Rgb { @on(shading.white) + rgb(0.15, 1.0, 1.1) * @sky.night }
