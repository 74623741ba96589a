// The lines that riders leave on the map. Those of earlier tides stay, and grow fainter.
import gpu
import graphics { RenderPass }
import shading { Quad, Rgb, Vec2, abs, fract, smoothstep, vec2, white }
import ../rules/crew { Member }
import ../rules/ending { Ending }
import ../rules/grid { Place }
import ../rules/logbook { Entry }
import ./light { Light }
import ./patterns
import ./riders

// The tracks of this many tides are shown, and the record's too.
const tides_shown = 4

// What's drawn where a segment ends.
pub type Tip = plain | ring | cross

// `age` is 0 for the newest tide or the one that's shown, 1 for the next most important, and so on.
pub data Segment { from: Vec2, to: Vec2, color: Rgb, age: F32, tip: Tip }

pub fn segments(tracks: [List<Place>], endings: [Ending], age: Int) -> List<Segment> {
  var all = List<Segment>()
  for index, track in tracks {
    color = riders.color_of(Member.all[index])
    tip: Tip = if endings[index] is :hit_bank { :cross } else { :ring }
    for k in 1..track.size {
      all.push(Segment {
        from: track[k - 1].to_f32(),
        to: track[k].to_f32(),
        color,
        age: F32(age),
        tip: if k == track.size - 1 { tip } else { :plain },
      })
    }
  }

  all
}

pub fn history(entries: [Entry], newest: Int) -> List<Segment> {
  record = logbook.record(entries)?.number
  var all = List<Segment>()
  for entry in entries {
    age = newest - entry.number
    if age < tides_shown or entry.number == record {
      all.append(segments(entry.tracks, entry.endings, min(age, tides_shown - 1)))
    }
  }

  all
}

// One tide's tracks, over the newest tide's if that's another.
pub fn comparison(shown: Entry, newest: Entry) -> List<Segment> {
  solid = segments(shown.tracks, shown.endings, 0)
  if shown.number == newest.number {
    solid
  } else {
    segments(newest.tracks, newest.endings, 1) + solid
  }
}

// Tracks of age 0 are solid, and the others are dashed.
pub fn draw(edit pass: RenderPass, all: gpu.Buffer<Segment>, light: Light) {
  pass.draw_quads(
    all,
    :alpha,
    segment => Quad.stroke(segment.from, segment.to, light.dot * 8),
    (pixel, segment) => {
      at = pixel.position_2d()
      line = light.cover(patterns.capsule(at, segment.from, segment.to, light.dot * 0.9))
      dashes = if segment.age == 0 {
        1
      } else {
        smoothstep(0.35, 0.25, abs(fract(at.x / 28) - 0.5))
      }

      cover = max(line * dashes, segment.tip.cover(at - segment.to, light))
      (segment.color.mix(white, min(segment.age * 0.15, 0.5)) * 1.3).with_alpha(
        cover * 0.8 / (1 + segment.age * segment.age * 1.3)
      )
    },
  )
}

fn Tip.cover(self, at: Vec2, light: Light) -> F32 {
  match self {
    :plain => 0
    :ring => light.cover(abs(at.length() - light.dot * 3.4) - light.dot)
    :cross =>
      light.cover(patterns.capsule(at.map(abs), Vec2.zero(), vec2(4, 4) * light.dot, light.dot))
  }
}
