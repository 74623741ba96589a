// What the water leaves behind it: foam and silt that drift with the current, the small waves that
// trail a bore, and wet ground. These only affect the picture.
import graphics { Texture }
import shading { Vec2, exp, noise, rgba, saturate, smoothstep, vec2 }
import ../rules/grid
import ./survey { Surface, Survey, map_size }

const texels: Vec2 = vec2(F32(grid.columns * 2), F32(grid.rows * 2))

// `age` is how many seconds ago the tide arrived, up to a limit. The others run from 0.0 to 1.0.
pub data Traces { foam: F32, silt: F32, age: F32, damp: F32 }

// Each frame's traces are made from the last one's, so the two textures take turns.
pub type Wake { traces: Texture, spare: Texture }

pub fn Wake.new() -> Wake { Wake { traces: blank(), spare: blank() } }

fn blank() -> Texture {
  graphics.create_writable_texture(grid.columns * 2, grid.rows * 2)
}

// `seconds` are the river's own.
pub fn Wake.drift(edit self, survey: Survey, seconds: F32) {
  before = @traces
  @spare.fill((x, y) => {
    at = (vec2(F32(x), F32(y)) + 0.5) / texels * map_size
    (body, surface) = (survey.body_at(at), survey.surface_at(at))
    here = before.sample(at / map_size)
    upstream = before.sample((at - body.current * seconds) / map_size)
    has_passed = smoothstep(2, -6, surface.ahead)
    churn = smoothstep(0.7, 1.4, surface.breaking) * has_passed * (0.6 + noise(at / 16) * 0.4)
    wash = smoothstep(0.7, 0.1, body.depth) * smoothstep(0.3, 2.5, body.current.x) * 0.55
    scour = smoothstep(1.2, 4, body.current.length()) * noise(at / vec2(70, 24)).powi(5) * 0.07
    rgba(
      max(upstream.r * exp(seconds / -26), max(churn, wash)),
      saturate(upstream.g * exp(seconds / -60) + scour * seconds),
      next_age(here.b, body.level, surface, seconds),
      max(here.a - seconds / 260, smoothstep(0, 0.05, body.depth)),
    )
  })

  swap(edit @traces, edit @spare)
}

// A front arrives partway through a frame. How far the water has risen since says roughly when.
fn next_age(age: F32, level: F32, surface: Surface, seconds: F32) -> F32 {
  risen = level - 0.3
  if risen <= 0 { return 0 }
  if age == 0 {
    min(risen / (surface.slope.length() * 5 + 0.001), seconds)
  } else {
    min(age + seconds, 60)
  }
}

pub fn Wake.at(self, at: Vec2) -> Traces {
  texel = @traces.sample(at / map_size)
  Traces { foam: texel.r, silt: texel.g, age: texel.b, damp: texel.a }
}
