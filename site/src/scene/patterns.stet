// Noise and shapes that several shaders use.
import shading { Vec2, floor, noise, random, saturate, vec2 }

// A random number from 0.0 to 1.0 for each unit square.
pub fn hash(at: Vec2) -> F32 {
  random(floor(at.x).to_int_clamped(-9999, 9999) * 20_011 + floor(at.y).to_int_clamped(-9999, 9999))
}

// Noise at three scales. Rotating by a long vector also scales, and hides the noise's grid.
pub fn clouds(at: Vec2) -> F32 {
  noise(at.rotate(vec2(0.8, 0.6))) * 0.55
    + noise(at.rotate(vec2(2.1, -0.7))) * 0.3
    + noise(at.rotate(vec2(1.5, 4.6))) * 0.15
}
