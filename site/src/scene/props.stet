// How the trees, houses, sheep, boats and the record's flag look. Each is cut out of a square, in
// meters from its middle.
import gpu
import graphics { RenderPass }
import shading {
  Quad, Rgba, Vec2, abs, black, direction, fract, noise, rgb, sign, sin, smoothstep, transparent,
  vec2, white,
}
import ./light { Light }
import ./patterns { box, capsule, leaf, paint }
import ./survey { Survey }

pub type Kind = tree | house | sheep | boat | flag

// `variety` is a random number from 0.0 to 1.0.
pub data Prop { kind: Kind, at: Vec2, variety: F32 }

pub fn draw(edit pass: RenderPass, all: gpu.Buffer<Prop>, survey: Survey, light: Light) {
  pass.draw_quads(
    all,
    :premultiplied,
    prop => prop.quad(survey, light),
    (pixel, prop) => {
      at = pixel.position_2d() - prop.at
      match prop.kind {
        :tree => prop.tree(at, light)
        :house => prop.house(at, light)
        :sheep => prop.sheep(at, light)
        :boat => prop.boat(at, survey.body_at(prop.at).current, light)
        :flag => flag(light.to_window(at), light)
      }
    },
  )
}

// Whatever stood on ground that has been dug or buried is gone, and sheep don't stay for a flood.
fn Prop.quad(self, survey: Survey, light: Light) -> Quad {
  (ground, body) = (survey.ground_at(@at), survey.body_at(@at))
  is_undisturbed = abs(ground.worked) < 0.2
  radius: F32 = match @kind {
    :tree | :house if is_undisturbed => 24
    :sheep if is_undisturbed and body.depth < 0 => 9
    :boat if ground.height < 0 => 28
    :flag => light.dot * 34
    else => 0
  }

  Quad.square(@at, radius)
}

fn Prop.tree(self, at: Vec2, light: Light) -> Rgba {
  radius = 7 + @variety * 5
  leaves = noise((at + @at) / 3) - 0.5
  green = rgb(0.025, 0.085, 0.04).mix(rgb(0.11, 0.17, 0.04), fract(@variety * 17).powi(2))
  var color = transparent
  paint(
    edit color,
    black,
    smoothstep(radius + 2, radius - 3, (at + light.sky.sunward * 6).length()) * 0.4,
  )
  paint(
    edit color,
    light.on(green * (1 + leaves * 0.6), at * (-0.9 / radius)),
    light.cover(at.length() - radius + leaves * 3),
  )
  color
}

fn Prop.house(self, at: Vec2, light: Light) -> Rgba {
  facing = direction(0.3 + @variety * 0.5 + (if @variety > 0.7 { 1.57 } else { 0 }))
  (local, size) = (at.rotate(facing), vec2(7 + fract(@variety * 13) * 3.5, 5))
  tiles = if fract(@variety * 7) < 0.7 { rgb(0.5, 0.14, 0.07) } else { rgb(0.2, 0.22, 0.27) }
  pitch = vec2(facing.y, facing.x) * (sign(local.y) * -0.6)
  var color = transparent
  paint(edit color, light.on(rgb(0.42, 0.37, 0.27)), smoothstep(6, 3, box(local, size)) * 0.6)
  paint(
    edit color,
    black,
    smoothstep(1, -1, box((at + light.sky.sunward * 3.5).rotate(facing), size)) * 0.5,
  )
  paint(
    edit color,
    rgb(1.6, 0.8, 0.22),
    smoothstep(17, 0, (local - vec2(2, 6)).length()).powi(4) * 0.7 * light.sky.night,
  )
  paint(edit color, light.on(tiles, pitch), light.cover(box(local, size)))
  color
}

fn Prop.sheep(self, at: Vec2, light: Light) -> Rgba {
  grazing = direction(@variety * 40 + light.time * 0.06)
  local = at.rotate(grazing) - vec2(0, 4)
  var color = transparent
  paint(edit color, rgb(0.02, 0.02, 0.02), light.cover((local - vec2(2.4, 0)).length() - 0.8))
  paint(
    edit color,
    light.on(white * 0.7),
    light.cover(capsule(local, vec2(-0.7, 0), vec2(0.7, 0), 1.4)),
  )
  color
}

// A boat swings on its mooring to lie down the current, or down the breeze if there's none.
fn Prop.boat(self, at: Vec2, current: Vec2, light: Light) -> Rgba {
  astern = (
    current + direction(0.6 + sin(light.time * 0.4 + @variety * 9) * 0.3) * 0.5
  ).normalize_or_zero()
  local = vec2(15 - at.dot(astern), at.cross(astern))
  hull = max(leaf(local / 12, 0.36) * 12, -8.5 - local.x)
  trim = if @variety < 0.5 { rgb(0.03, 0.07, 0.2) } else { rgb(0.3, 0.04, 0.03) }
  var color = transparent
  paint(edit color, black, smoothstep(3, -1, hull) * 0.4)
  paint(edit color, light.on(trim), light.cover(hull))
  paint(edit color, light.on(rgb(0.5, 0.33, 0.17)), light.cover(hull + 1.1))
  paint(
    edit color,
    light.on(white * 0.75),
    light.cover(min(box(local + vec2(1, 0), vec2(3, 2)), at.length() - 1.1)),
  )
  color
}

// A flag is measured in the page's pixels, so that it's upright and the same size in any view.
fn flag(at: Vec2, light: Light) -> Rgba {
  flutter = sin(at.x * 0.35 - light.time * 6) * at.x * 0.08
  pennant = max(abs(at.y + 22 + flutter) - 7 + at.x * 0.32, -at.x)
  var color = transparent
  paint(edit color, black, smoothstep(2.5, 0, pennant) * 0.4)
  paint(edit color, rgb(1.6, 0.1, 0.06), light.cover(pennant * light.dot))
  paint(edit color, white * 1.5, light.cover(capsule(at, Vec2.zero(), vec2(0, -29), 1) * light.dot))
  color
}
