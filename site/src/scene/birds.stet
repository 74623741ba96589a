// Flocks of waders, which feed on the sands until the tide puts them up. They move on the GPU.
import gpu
import graphics { RenderPass }
import shading {
  Quad, Rgba, Vec2, abs, black, direction, random, saturate, sin, smoothstep, transparent, vec2,
}
import ../rules/mud { Height }
import ./light { Light }
import ./patterns { capsule, paint }
import ./scenery { height_at, random_place }
import ./survey { Survey }

// `flight` goes from 0.0 on the ground to 1.0 in the air. A flock shares its `flock` number, and
// `quirk` is a bird's own. Both are random.
pub data Bird { home: Vec2, flock: F32, quirk: F32, flight: F32 = 0.0 }

pub fn settle(ground: [Height]) -> List<Bird> {
  var all = List<Bird>()
  for flock in 70_000..70_900 {
    center = random_place(flock)
    if not is_sand(ground, center) { continue }

    for seed in flock * 40..flock * 40 + 40 {
      home = center + direction(F32(seed % 40) * 2.4) * (random(seed).sqrt() * 55)
      if is_sand(ground, home) {
        all.push(Bird { home, flock: random(flock), quirk: random(-seed) })
      }
    }
  }

  all
}

fn is_sand(ground: [Height], at: Vec2) -> Bool { 0.2 < height_at(ground, at) < 1.1 }

// A bird takes off when it sees high water coming from the west.
pub fn step(edit all: gpu.Buffer<Bird>, survey: Survey, seconds: F32) {
  all.each((_, edit bird) => {
    seaward = survey.body_at(bird.home - vec2(30 + bird.quirk * 50, 0))
    is_alarmed =
      survey.body_at(bird.home).depth > 0 or (seaward.depth > 0.05 and seaward.level > 0.3)
    bird.flight = saturate(bird.flight + (if is_alarmed { seconds } else { -seconds }) * 0.45)
  })
}

// In the air, a flock wheels round as one.
fn Bird.place(self, time: F32) -> Vec2 {
  turn = time * (0.6 + @flock * 0.3) + @flock * 50 + @quirk * 0.7
  wheel = direction(turn) * vec2(85, 60) + direction(time * 1.3 + @quirk * 90) * 9
  @home + wheel * smoothstep(0, 1, @flight)
}

pub fn draw(edit pass: RenderPass, all: gpu.Buffer<Bird>, light: Light) {
  pass.draw_quads(
    all,
    :premultiplied,
    bird => Quad.square(bird.place(light.time), 5 + bird.flight * 22),
    (pixel, bird) => bird.color_at(pixel.position_2d() - bird.place(light.time), light),
  )
}

fn Bird.color_at(self, at: Vec2, light: Light) -> Rgba {
  movement = @place(light.time + 0.05) - @place(light.time)
  heading =
    (movement + direction(@quirk * 60 + sin(light.time + @quirk * 20)) * 0.05).normalize_or_zero()
  shadow = @outline(at + light.sky.sunward * (1 + @flight * 11), heading, light)
  var color = transparent
  paint(edit color, black, light.cover(shadow) * 0.25)
  paint(edit color, light.on(shading.white), light.cover(@outline(at, heading, light)))
  color
}

fn Bird.outline(self, at: Vec2, heading: Vec2, light: Light) -> F32 {
  local = vec2(at.dot(heading), abs(at.cross(heading)))
  span = smoothstep(0, 0.08, @flight) * (3.4 + sin(light.time * 13 + @quirk * 70) * 1.1)
  wrist = vec2(0.6, span * 0.5)
  wing = min(capsule(local, Vec2.zero(), wrist, 0.5), capsule(local, wrist, vec2(-0.7, span), 0.32))
  min(wing, capsule(local, vec2(-1, 0), vec2(1, 0), 0.55))
}
