// The ring that shows where the tool will work, with the ground's contours around it.
import gpu
import graphics { RenderPass }
import shading { Quad, Rgb, Vec2, abs, black, fract, rgb, smoothstep, transparent, white }
import ../rules/tools { Tool }
import ./light { Light }
import ./patterns { paint }
import ./survey { Survey }

// `load` is how full the barge is, from 0.0 to 1.0.
pub data Cursor { at: Vec2, radius: F32, load: F32, color: Rgb }

// Nothing else on the ground or the water is as pink as Restore's ring.
pub fn color_of(tool: Tool) -> Rgb {
  if tool is :restore { rgb(1.5, 0.12, 1.0) } else { white * 1.5 }
}

pub fn draw(edit pass: RenderPass, shown: Cursor, survey: Survey, light: Light) {
  pass.draw_quads(
    gpu.Buffer.of([shown]),
    :premultiplied,
    cursor => Quad.square(cursor.at, cursor.radius + 150),
    (pixel, cursor) => {
      offset = pixel.position_2d() - cursor.at
      outside = offset.length() - cursor.radius
      var color = transparent
      paint(
        edit color,
        white,
        contours(pixel.position_2d(), survey, light) * smoothstep(150, 0, outside) * 0.3,
      )
      paint(edit color, black, smoothstep(light.dot * 4, 0, abs(outside)) * 0.35)
      paint(edit color, cursor.color, light.cover(abs(outside) - light.dot * 0.8))

      // An arc around the ring fills clockwise as the barge does.
      turn = 0.5 - offset.x.atan2(offset.y + 0.001) / 6.2832
      arc = light.cover(abs(outside - light.dot * 5) - light.dot * 2.2)
      paint(edit color, rgb(1.3, 0.55, 0.12), if turn < cursor.load { arc } else { 0 })
      color
    },
  )
}

// There's a line at each half meter.
fn contours(at: Vec2, survey: Survey, light: Light) -> F32 {
  ground = survey.ground_at(at)
  off_line = abs(fract(ground.height * 2 + 0.25) - 0.5) / 2
  light.cover(off_line / (ground.slope.length() + 0.001) - light.dot * 0.4)
}
