// What the water leaves behind it: foam and silt that drift with the current, the small waves that
// trail a bore, and wet ground. These only affect the picture.
import graphics { Texture }
import shading { Vec2, exp, noise, rgba, saturate, smoothstep, vec2 }
import ../rules/grid
import ./survey { Survey, map_size }

const texels: Vec2 = vec2(F32(grid.columns * 2), F32(grid.rows * 2))

// Each of these runs from 0.0 to 1.0. `swell` fades steadily once a front has passed, so it also
// tells how long ago that was.
pub data Traces { foam: F32, silt: F32, swell: F32, damp: F32 }

// Each frame's traces are made from the last one's, so the two textures take turns.
pub type Wake { traces: Texture, spare: Texture }

pub fn Wake.new() -> Wake { Wake { traces: blank(), spare: blank() } }

fn blank() -> Texture {
  graphics.create_writable_texture(grid.columns * 2, grid.rows * 2)
}

// `seconds` are the river's own.
pub fn Wake.drift(edit self, survey: Survey, seconds: F32) {
  before = @traces
  @spare.fill((x, y) => {
    at = (vec2(F32(x), F32(y)) + 0.5) / texels * map_size
    (body, surface) = (survey.body_at(at), survey.surface_at(at))
    here = before.sample(at / map_size)
    upstream = before.sample((at - body.current * seconds) / map_size)
    has_passed = smoothstep(2, -6, surface.ahead)
    churn = smoothstep(0.7, 1.4, surface.breaking) * has_passed * (0.6 + noise(at / 16) * 0.4)
    wash = smoothstep(0.7, 0.1, body.depth) * smoothstep(0.3, 2.5, body.current.x) * 0.55
    scour = smoothstep(1.2, 4, body.current.length()) * noise(at / vec2(70, 24)).powi(5) * 0.07
    crest = smoothstep(0.3, 0.6, surface.breaking) * smoothstep(14, -6, surface.ahead)
      * smoothstep(2, 1.4, body.level)
    rgba(
      max(upstream.r * exp(seconds / -26), max(churn, wash)),
      saturate(upstream.g * exp(seconds / -60) + scour * seconds),
      max(here.b * exp(seconds / -30), crest),
      max(here.a - seconds / 260, smoothstep(0, 0.05, body.depth)),
    )
  })

  swap(edit @traces, edit @spare)
}

pub fn Wake.at(self, at: Vec2) -> Traces {
  texel = @traces.sample(at / map_size)
  Traces { foam: texel.r, silt: texel.g, swell: texel.b, damp: texel.a }
}
