// The picture of the land and the water together, under everything that stands or floats on them.
import shading { Rgb, Vec2, abs, floor, fract, gray, smoothstep, vec2 }
import ../rules/logbook
import ./land
import ./light { Light }
import ./survey { Survey, wandering }
import ./wake { Wake }
import ./waves

pub fn color(at: Vec2, survey: Survey, wake: Wake, light: Light) -> Rgb {
  source = wandering(at)
  (ground, body, traces) = (survey.ground_at(source), survey.body_at(source), wake.at(source))
  bed = land.color(at, ground, light)
  dry = light.on(bed * (1 - traces.damp * 0.3), ground.slope * 3)
    + light.sky.ambient * (traces.damp * 0.04)
  if body.depth <= 0 { return dry }

  wet = waves.color(at, bed, body, survey.surface_at(source), traces, light)
  dry.mix(with_finish_line(wet, at, light), smoothstep(0, 0.06, body.depth))
}

fn with_finish_line(water: Rgb, at: Vec2, light: Light) -> Rgb {
  squares = (at - vec2(F32(logbook.finish_x), 0)) / 9
  shade = gray(0.02 + fract((floor(squares.x) + floor(squares.y)) / 2) * 2)
  water.mix(shade, light.cover((abs(squares.x) - 1) * 9) * 0.7)
}
