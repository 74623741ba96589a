// How the water looks.
import shading { Rgb, Vec2, abs, exp, fract, mix, noise, rgb, saturate, sin, smoothstep, vec2 }
import ./light { Light }
import ./patterns { clouds }
import ./survey { Body, Surface }
import ./wake { Traces }

// The real slopes are a few in a hundred, which would hardly show from above.
const relief: F32 = 11

// `bed` is the color of the ground under the water.
pub fn color(
  at: Vec2,
  bed: Rgb,
  body: Body,
  surface: Surface,
  traces: Traces,
  light: Light,
) -> Rgb {
  chop = ripples(at, light) * (1 + smoothstep(0.5, 3.5, body.current.length()) * 0.7)
  slope = surface.slope * relief + (chop + whelps(body, traces)) * smoothstep(0, 0.8, body.depth)
  water =
    light.on(seen_through(bed, body.depth, traces.silt), slope) + reflection(slope, chop, light)

  // The face is dark at its foot, and the sun shines through it just below the crest.
  steepness = smoothstep(0.3, 1.2, surface.breaking)
  glow = light.sky.sun * rgb(0.08, 0.55, 0.38) * (smoothstep(9, -2, surface.ahead) * steepness)
  white = max(
    max(roller(at, surface, light), lace(at, body, traces.foam, light)),
    lapping(at, body.depth, light),
  )
  (water * (1 - steepness * 0.55) + glow * 0.6).mix(
    light.foam() * (0.55 + white * 0.5),
    saturate(white),
  )
}

fn seen_through(bed: Rgb, depth: F32, silt: F32) -> Rgb {
  clear = rgb(0.015, 0.2, 0.24).mix(rgb(0.006, 0.075, 0.17), smoothstep(0.6, 5, depth))
  deep = clear.mix(rgb(0.09, 0.26, 0.22), silt * 0.7)
  deep + (bed - deep) * (rgb(-2.8, -1.3, -1.3) * depth).map(exp)
}

// White water tumbles down a front just where it's steep enough to ride.
fn roller(at: Vec2, surface: Surface, light: Light) -> F32 {
  if surface.breaking < 0.3 { return 0 }

  boil = clouds((at - vec2(light.time * 45, 0)) / vec2(9, 7))
  lip = surface.ahead + (boil - 0.5) * 14 + 2
  light.cover(lip) * smoothstep(0.7, 1.0, surface.breaking + (boil - 0.5) * 0.6)
    * (0.1 + boil * 1.5 + smoothstep(-7, 0, lip) * 0.6)
}

// Foam opens into a net as it thins. A pattern that drifted forever would be torn to shreds, so two
// copies take turns, and each starts over while it's faded out.
fn lace(at: Vec2, body: Body, foam: F32, light: Light) -> F32 {
  if foam < 0.02 { return 0 }

  (phase, other_phase) = (fract(light.time * 0.8), fract(light.time * 0.8 + 0.5))
  first = net(at - body.current * ((phase - 0.5) * 15), foam)
  second = net(at - body.current * ((other_phase - 0.5) * 15) + 70, foam)
  mix(first, second, smoothstep(0.1, 0.4, abs(phase - 0.5)))
}

fn net(at: Vec2, foam: F32) -> F32 {
  smoothstep(foam * 0.12 + foam * foam * 0.3, 0, abs(clouds(at / vec2(17, 12)) - 0.5))
    * smoothstep(0.02, 0.7, foam) * 0.8
}

// The thin white line where wavelets meet the shore.
fn lapping(at: Vec2, depth: F32, light: Light) -> F32 {
  reach = 0.075 + 0.04 * sin(light.time * 1.7 + noise(at / 40) * 9)
  smoothstep(0.05, 0, abs(depth - reach)) * noise(at / 9) * 0.4
}

// The train of smooth waves that follows a bore. They're shorter than the grid can hold.
fn whelps(body: Body, traces: Traces) -> Vec2 {
  strength =
    smoothstep(0, 0.12, traces.foam) * smoothstep(1, 5, traces.age) * smoothstep(45, 8, traces.age)
  body.current.normalize_or_zero() * (sin(traces.age * 1.15) * strength * 0.4)
}

// The slope of the wind's ripples.
fn ripples(at: Vec2, light: Light) -> Vec2 {
  gust = 0.35 + noise(at / 210 - vec2(light.time * 0.07, 0))
  long = noise_slope(at.rotate(vec2(0.95, 0.3)) * vec2(0.09, 0.04) - vec2(light.time * 0.6, 0))
  short = noise_slope(at.rotate(vec2(0.9, -0.44)) * vec2(0.27, 0.14) - vec2(light.time * 1.1, 0))
  (long * 0.11 + short * (0.09 * light.detail(4))) * gust
}

fn noise_slope(at: Vec2) -> Vec2 {
  (vec2(noise(at + vec2(0.2, 0)), noise(at + vec2(0, 0.2))) - noise(at)) * vec2(5, 2.5)
}

// Broad slopes mirror more or less of the sky, and the ripples on them glint.
fn reflection(slope: Vec2, chop: Vec2, light: Light) -> Rgb {
  sunward = light.sky.sunward.normalize_or_zero()
  sheen = saturate(-slope.dot(sunward))
  (light.sky.ambient + light.sky.sun * 0.3) * (0.02 + sheen * 0.2)
    + light.sky.sun * (smoothstep(0.12, 0.24, -chop.dot(sunward)) * (0.14 + sheen * 0.3))
}
