// The ground, from the sandbanks up through the salt marsh to the farms.
import shading { Rgb, Vec2, abs, floor, fract, noise, rgb, sin, smoothstep, vec2 }
import ./light { Light }
import ./patterns { clouds, hash }
import ./survey { Ground }

const field_size: Vec2 = vec2(150, 105)

const crops: [Rgb; 8] = [
  rgb(0.1, 0.18, 0.065),
  rgb(0.135, 0.205, 0.07),
  rgb(0.08, 0.16, 0.07),
  rgb(0.17, 0.225, 0.08),
  rgb(0.11, 0.195, 0.08),
  rgb(0.09, 0.17, 0.055),
  rgb(0.2, 0.235, 0.085),
  rgb(0.29, 0.265, 0.1),
]

pub fn color(at: Vec2, ground: Ground, light: Light) -> Rgb {
  mottle = clouds(at / 34)
  height = ground.height + (mottle - 0.5) * 0.8
  var color = sand(at, ground.height, mottle, light)
  if height > 1.7 {
    color = color.mix(marsh(at, mottle, light), smoothstep(1.7, 1.85, height))
    is_farmed = smoothstep(2.75, 2.8, ground.height + (mottle - 0.5) * 0.2)
    color = color.mix(farms(at, mottle, light), is_farmed)
  }

  color.mix(
    earthwork(at, ground, light),
    smoothstep(0.15, 0.5, abs(ground.worked)) * smoothstep(-0.4, 0.5, ground.height),
  )
}

fn sand(at: Vec2, height: F32, mottle: F32, light: Light) -> Rgb {
  ripples = sin(at.x * 0.9 + at.y * 0.3 + mottle * 22) * light.detail(3)
  rgb(0.3, 0.23, 0.14).mix(rgb(0.6, 0.44, 0.24), smoothstep(-0.1, 0.9, height))
    * (0.9 + mottle * 0.2 + ripples * 0.04)
}

// Tussocks, with patches of sea lavender.
fn marsh(at: Vec2, mottle: F32, light: Light) -> Rgb {
  tussocks = (clouds(at / 5) - 0.5) * light.detail(5)
  grass = rgb(0.1, 0.17, 0.075).mix(rgb(0.26, 0.27, 0.1), mottle)
  grass.mix(rgb(0.24, 0.17, 0.22), smoothstep(0.7, 0.95, noise(at / 47) + tussocks) * 0.7)
    * (1 + tussocks * 0.8)
}

// Fields are laid like bricks, on a grid that's bent so that no two are alike.
fn farms(at: Vec2, mottle: F32, light: Light) -> Rgb {
  bent = at.rotate(vec2(0.94, 0.34)) + vec2(noise(at / 380), noise(at / 420 + 9)) * 130
  row = floor(bent.y / field_size.y)
  plot = bent / field_size + vec2(hash(vec2(row, 0)), 0)
  kind = hash(plot)
  furrows = sin((if fract(kind * 31) > 0.5 { bent.x } else { bent.y }) * 1.1) * light.detail(2.6)
  crop =
    crops[(kind * 8).to_int_clamped(0, 7)] * (0.88 + mottle * 0.24 + furrows * kind * kind * 0.12)

  to_edge = (vec2(0.5, 0.5) - (plot.map(fract) - 0.5).abs()) * field_size
  leaves = noise(at / 3.5)
  hedge = light.cover(min(to_edge.x, to_edge.y) - 0.6 - leaves * 1.6 - mottle * 1.5)
  shadow = smoothstep(8, 2, min(fract(plot.x) * field_size.x, fract(plot.y) * field_size.y))
  (crop * (1 - shadow * 0.35)).mix(rgb(0.045, 0.12, 0.04) * (0.7 + leaves), hedge)
}

// Bare mud where the player has dug or dumped, which is turfed once it's as high as a field.
fn earthwork(at: Vec2, ground: Ground, light: Light) -> Rgb {
  clods = (clouds(at / 7) - 0.5) * light.detail(7)
  clay = rgb(0.24, 0.17, 0.11).mix(rgb(0.4, 0.28, 0.16), smoothstep(0, 2.5, ground.height))
  clay.mix(rgb(0.17, 0.27, 0.08), smoothstep(3.3, 3.9, ground.height + clods * 1.5))
    * (1 + clods * 0.5)
}
