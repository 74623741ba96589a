// Drops that a breaking front throws into the air. They move on the GPU.
import gpu
import graphics { RenderPass }
import shading { Quad, Vec2, abs, direction, random, smoothstep, vec2 }
import ./light { Light }
import ./survey { Survey, map_size }

// `life` runs down from 1.0, and a drop that has none left isn't drawn.
pub data Drop { at: Vec2 = Vec2.zero(), velocity: Vec2 = Vec2.zero(), life: F32 = 0.0 }

const drop_count = 30_000

pub fn new() -> gpu.Buffer<Drop> { gpu.Buffer.filled_by(drop_count, _ => Drop {}) }

// In each frame, a spent drop tries one random place, and starts again if the water breaks there.
pub fn step(edit all: gpu.Buffer<Drop>, survey: Survey, seconds: F32, frame: u16) {
  if seconds == 0 { return }

  all.each((k, edit drop) => {
    if drop.life > 0 {
      drop.at += drop.velocity * (seconds * drop.life)
      drop.life -= seconds * 1.2
      return
    }

    seed = u32.wrap(k) *% 4 +% u32(frame) *% (4 * drop_count)
    at = vec2(random(seed), random(seed +% 1)) * map_size
    surface = survey.surface_at(at)
    if surface.breaking > 0.9 + random(seed +% 2) * 0.6 and abs(surface.ahead) < 9 {
      velocity = surface.slope.normalize_or_zero() * -85 + direction(random(seed +% 3) * 6.3) * 32
      drop = Drop { at, velocity, life: 1 }
    }
  })
}

pub fn draw(edit pass: RenderPass, all: gpu.Buffer<Drop>, light: Light) {
  pass.draw_quads(
    all,
    :alpha,
    drop => Quad.square(drop.at, if drop.life > 0 { 0.6 + drop.life * 0.8 } else { 0 }),
    (pixel, drop) => (light.foam() * 1.2).with_alpha(
      smoothstep(0.5, 0.1, (pixel.uv - 0.5).length()) * drop.life * 0.6
    ),
  )
}
