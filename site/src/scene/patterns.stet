// Noise and shapes that several shaders use.
import shading { Rgb, Rgba, Vec2, floor, noise, random, saturate, vec2 }

// A random number from 0.0 to 1.0 for each unit square.
pub fn hash(at: Vec2) -> F32 {
  random(floor(at.x).to_int_clamped(-9999, 9999) * 20_011 + floor(at.y).to_int_clamped(-9999, 9999))
}

// Noise at three scales. Rotating by a long vector also scales, and hides the noise's grid.
pub fn clouds(at: Vec2) -> F32 {
  noise(at.rotate(vec2(0.8, 0.6))) * 0.55
    + noise(at.rotate(vec2(2.1, -0.7))) * 0.3
    + noise(at.rotate(vec2(1.5, 4.6))) * 0.15
}

// These shapes give the distance to their outlines, which is negative inside them.

pub fn capsule(at: Vec2, from: Vec2, to: Vec2, radius: F32) -> F32 {
  along = saturate((at - from).dot(to - from) / max((to - from).length_squared(), 1e-6))
  (at - from.mix(to, along)).length() - radius
}

pub fn box(at: Vec2, half_size: Vec2) -> F32 {
  max(at.x.abs() - half_size.x, at.y.abs() - half_size.y)
}

// A hull or a board, which comes to a point at x = -1.0 and at 1.0.
pub fn leaf(at: Vec2, half_width: F32) -> F32 { at.y.abs() - half_width * (1 - at.x * at.x) }

// Paints over a premultiplied color.
pub fn paint(edit under: Rgba, color: Rgb, cover: F32) { under = under.mix(color.opaque(), cover) }
