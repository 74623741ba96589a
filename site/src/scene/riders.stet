// The surfers, who are drawn far larger than life so that they can be seen.
import gpu
import graphics { RenderPass }
import shading { Quad, Rgb, Rgba, Vec2, abs, black, noise, rgb, sin, smoothstep, transparent, vec2 }
import ../rules/crew { Crew, Member }
import ../rules/flow
import ./light { Light }
import ./patterns { capsule, leaf, paint }

// A figure is measured in half-boards, and its quad reaches this many from its middle.
const reach: F32 = 3

// `heading` is the way that the board points.
pub data Figure { at: Vec2, heading: Vec2, color: Rgb, is_up: Bool, phase: F32 }

// `blend` is how far the picture is from the last step but one to the last.
pub fn figures(team: Crew, blend: F64) -> List<Figure> {
  Member.all.map(member => {
    surfer = team.surfers[Int(member)]
    at = (surfer.place - surfer.velocity * ((1 - blend) * flow.step_seconds)).to_f32()
    heading = (
      surfer.velocity.to_f32() * vec2(1, 1.5)
        + shading.direction(F32(Int(member)) * 0.2 - 0.5) * 0.6
    ).normalize_or_zero()

    // It's a rider's tail that's in the white water.
    lead = vec2(if surfer.is_riding() { 7 } else { 0 }, 0)
    Figure {
      at: at + lead,
      heading,
      color: color_of(member),
      is_up: surfer.is_riding(),
      phase: F32(Int(member)) * 1.7,
    }
  })
}

pub fn color_of(member: Member) -> Rgb { shading.srgb(member.color) }

pub fn draw(edit pass: RenderPass, all: gpu.Buffer<Figure>, light: Light) {
  half_board = max(12, light.dot * 9)
  pass.draw_quads(
    all,
    :premultiplied,
    figure => {
      across = figure.heading * (half_board * reach)
      Quad { center: figure.at, across, down: across.perpendicular() }
    },
    (pixel, figure) => figure.color_at((pixel.uv - 0.5) * (2 * reach), half_board, light),
  )
}

fn Figure.color_at(self, at: Vec2, meters: F32, light: Light) -> Rgba {
  var color = transparent
  paint(edit color, light.foam(), if @is_up { @spray(at, light) } else { @rings(at, light) })

  board = max(leaf(at, 0.36), -0.88 - at.x)
  paint(edit color, black, smoothstep(0.22, -0.05, board) * 0.6)
  paint(edit color, @color * 1.5, light.cover(board * meters))
  paint(edit color, rgb(1.4, 1.4, 1.3), light.cover(max(board, abs(at.y) - 0.035) * meters))

  head = vec2(if @is_up { 0.02 } else { 0.42 }, 0)
  body = if @is_up { @standing(at, light) } else { @paddling(at, light) }
  paint(edit color, rgb(0.012, 0.016, 0.03), light.cover(body * meters))
  paint(
    edit color,
    light.on(rgb(0.62, 0.33, 0.13)),
    light.cover(((at - head).length() - 0.13) * meters),
  )
  color
}

// A rider stands side on, with both arms out for balance.
fn Figure.standing(self, at: Vec2, light: Light) -> F32 {
  arms = shading.direction(0.95 + sin(light.time * 3 + @phase) * 0.3)
  middle = vec2(-0.08, 0)
  legs = capsule(at, vec2(-0.42, 0), vec2(0.22, 0), 0.085)
  shoulders = capsule(at, middle - arms * 0.16, middle + arms * 0.16, 0.15)
  min(min(legs, shoulders), capsule(at, middle - arms * 0.62, middle + arms * 0.62, 0.06))
}

fn Figure.paddling(self, at: Vec2, light: Light) -> F32 {
  mirrored = vec2(at.x, abs(at.y))
  hand = vec2(0.25 + sin(light.time * 2.5 + @phase) * shading.sign(at.y) * 0.3, 0.52)
  limbs = min(
    capsule(mirrored, vec2(0.22, 0.12), hand, 0.055),
    capsule(mirrored, vec2(-0.2, 0.07), vec2(-0.8, 0.1), 0.06),
  )
  min(limbs, capsule(at, vec2(-0.2, 0), vec2(0.2, 0), 0.15))
}

// Two plumes fan out from the board's tail.
fn Figure.spray(self, at: Vec2, light: Light) -> F32 {
  behind = max(0.7 - at.x, 0)
  plume = smoothstep(0.08 + behind * 0.14, 0, abs(abs(at.y) - 0.2 - behind * 0.24))
  drops = noise(at * vec2(3, 8) + vec2(light.time * 22, @phase))
  shading.saturate(plume * smoothstep(0, 0.4, behind) * smoothstep(3.5, 1, behind) * drops * 1.6)
}

fn Figure.rings(self, at: Vec2, light: Light) -> F32 {
  distance = (at * vec2(0.8, 1)).length()
  smoothstep(0.6, 1, sin(distance * 9 - light.time * 3 + @phase)) * smoothstep(2.2, 0.5, distance)
    * 0.16
}
