// The last pass, which turns the light that leaves the map into the colors on the screen.
import shading { Rgb, Vec2, exp, noise, smoothstep, vec2 }
import ./light { Light }
import ./survey { beyond_rim, map_size }

// Haze hangs over the land beyond the map, which shows where digging has to stop.
pub fn develop(color: Rgb, at: Vec2, uv: Vec2, light: Light) -> Rgb {
  cloud = smoothstep(0.55, 0.85, noise((at - vec2(9, 3) * light.time) / vec2(520, 380)))
  beyond = max(beyond_rim(at), max(-at.x, at.x - map_size.x))
  haze = smoothstep(-15, 15, beyond) * 0.14 + smoothstep(0, 600, beyond) * 0.3
  vignette = 1.08 - (uv - 0.5).length_squared() * 0.6
  ((color * (1 - cloud * 0.16)).mix(light.sky.ambient * 0.4, haze) * vignette).map(curve)
}

// Deepens the shadows, and rolls the highlights off.
fn curve(amount: F32) -> F32 { (1 - exp(max(amount, 0.0001) * -1.9)).pow(1.4) }
