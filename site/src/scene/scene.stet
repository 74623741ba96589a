// Draws the game, from the ground up.
import browser
import gpu
import graphics { Frame, RenderPass }
import shading { black, transparent, vec2 }
import ../rules/ending { Ending }
import ../rules/game { Game }
import ../rules/logbook { Entry }
import ../rules/rivers { River }
import ./birds { Bird }
import ./camera { Camera }
import ./cursor { Cursor }
import ./film
import ./landscape
import ./light { Light }
import ./props { Prop }
import ./riders { Figure }
import ./scenery
import ./sky { Sky }
import ./spray { Drop }
import ./survey { Survey }
import ./tracks { Segment }
import ./wake { Wake }

// All that lives on the GPU, for one river. It can be made afresh at any time.
// `history_of` is the number of entries, the newest tide and the shown one that `history` was made
// for.
pub type Scene {
  pub readonly river: River,
  survey: Survey,
  wake: Wake,
  scenery: gpu.Buffer<Prop>,
  birds: gpu.Buffer<Bird>,
  drops: gpu.Buffer<Drop>,
  flags: List<Prop> = [],
  figures: List<Figure> = [],
  fresh_tracks: List<Segment> = [],
  history: gpu.Buffer<Segment>,
  history_of: (Int, Int, Int?)? = none,
  sky: Sky = sky.day,
  time: F64 = 0.0,
  frame: u16 = 0,
}

pub fn Scene.new(game: Game) -> Scene {
  ground = game.estuary.mud.natural
  Scene {
    river: game.river,
    scenery: gpu.Buffer.of(scenery.scatter(ground)),
    birds: gpu.Buffer.of(birds.settle(ground)),
    drops: spray.new(),
    survey: Survey(),
    wake: Wake(),
    history: gpu.Buffer.of(List<Segment>()),
  }
}

// `seconds` of play have passed, and `river_seconds` for the water. `blend` is how far the picture
// is from the game's last step but one to its last.
pub fn Scene.update(
  edit self,
  game: Game,
  shown: read Entry?,
  seconds: F64,
  river_seconds: F64,
  blend: F64,
) {
  @time += seconds
  @frame = @frame +% 1
  @sky = @sky.mix(sky.at(game.estuary.phase, game.tide_number()), F32(seconds) * 0.7)
  @survey.update(game.estuary, F32(blend))
  @wake.drift(@survey, F32(river_seconds))
  birds.step(edit @birds, @survey, F32(seconds))
  spray.step(edit @drops, @survey, F32(seconds), @frame)
  @figures = riders.figures(game.crew, blend)
  @update_tracks(game, shown)
}

// Earlier tides have thousands of segments, so those stay on the GPU until they change.
fn Scene.update_tracks(edit self, game: Game, shown: read Entry?) {
  surfers = game.crew.surfers
  @fresh_tracks = tracks.segments(
    surfers.map(surfer => surfer.track),
    surfers.map(surfer => Ending.of(surfer)),
    0,
  )
  newest = game.newest_tide()
  wanted = (game.entries.size, newest, shown?.number)
  if @history_of == wanted { return }

  @history_of = wanted
  (segments, furthest) = if shown is some(entry) {
    (tracks.comparison(entry, game.entries[newest - 1]), entry.furthest)
  } else {
    (
      tracks.history(game.entries, newest),
      game.entries.filter_map(entry => entry.furthest).max_by(place => place.x),
    )
  }

  @history = gpu.Buffer.of(segments)
  @flags = if furthest is some(place) {
    [Prop { kind: :flag, at: place.to_f32(), variety: 0 }]
  } else {
    []
  }
}

pub fn Scene.draw(self, canvas: HTMLCanvasElement, camera: Camera, ring: Cursor?) {
  var frame = Frame.new(canvas)
  is_turned = camera.is_turned()
  (length, breadth) = if is_turned {
    (frame.height, frame.width)
  } else {
    (frame.width, frame.height)
  }

  shown = camera.view()
  lighting = Light {
    sky: @sky,
    time: F32(@time),
    pixel: shown.size.x / F32(length),
    dot: F32(camera.meters_per_pixel()),
    is_turned,
  }

  map = frame.render_to_texture(length, breadth, transparent, (edit pass) => {
    pass.camera = shown
    @draw_map(edit pass, lighting)
    if ring is some(aimed) { cursor.draw(edit pass, aimed, @survey, lighting) }
  })

  frame.render_to_screen(black, (edit pass) => pass.fill(pixel => {
    uv = if is_turned { vec2(1 - pixel.uv.y, pixel.uv.x) } else { pixel.uv }
    film.develop(pixel.sample(map, uv).rgb(), shown.top_left + uv * shown.size, uv, lighting)
  }))
}

fn Scene.draw_map(self, edit pass: RenderPass, lighting: Light) {
  pass.fill(pixel => landscape.color(pixel.position_2d(), @survey, @wake, lighting))
  props.draw(edit pass, @scenery, @survey, lighting)
  tracks.draw(edit pass, @history, lighting)
  tracks.draw(edit pass, gpu.Buffer.of(@fresh_tracks), lighting)
  props.draw(edit pass, gpu.Buffer.of(@flags), @survey, lighting)
  spray.draw(edit pass, @drops, lighting)
  riders.draw(edit pass, gpu.Buffer.of(@figures), lighting)
  birds.draw(edit pass, @birds, lighting)
}
