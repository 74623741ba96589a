// Which part of the map the window shows. In a tall window the map is turned, so that the river
// runs up the screen, and is fitted so that no panel hides the finish line or the waiting surfers.
import shading { Camera2d }
import vectors { Vec2, vec2 }
import extra/gestures { Motion }
import ../rules/grid { Place }
import ../rules/lineup

const closest_zoom = 8.0

// A waiting surfer's board needs this many pixels behind its middle.
const board_room = 12.0

// A camera that's `held` stays where the player has put it.
type Mode = overview | chasing | held

// `window` is in the page's pixels. At a `zoom` of 1.0, the whole map shows. Panels cover
// `head_cover` pixels at the window's upstream end, and `sea_cover` at the other.
pub type Camera {
  window: Vec2<F64> = vec2(1280.0, 800.0),
  head_cover: F64 = 0.0,
  sea_cover: F64 = 0.0,
  center: Place = vec2(grid.width / 2, grid.height / 2),
  zoom: F64 = 1.0,
  chase_zoom: F64 = 3.8,
  mode: Mode = :overview,
}

pub fn Camera.new() -> Camera { Camera {} }

// Returns whether the size has changed.
pub fn Camera.resize(edit self, width: F64, height: F64) -> ignorable Bool {
  size = vec2(max(width, 1.0), max(height, 1.0))
  if size == @window { return false }

  (@window, @head_cover, @sea_cover) = (size, 0.0, 0.0)
  true
}

// The window is free of panels from `top` down to `bottom`. Room that has been made for them is
// kept until the window is resized, so that the map doesn't bob as they grow and shrink.
pub fn Camera.fit_between(edit self, top: F64, bottom: F64) {
  if @is_turned() {
    @head_cover = max(@head_cover, top)
    @sea_cover = max(@sea_cover, @window.y - bottom)
  }

  @stay_on_map()
}

pub fn Camera.is_turned(self) -> Bool { @window.y > @window.x }

// The window's size along the river and across it.
fn Camera.frame(self) -> Vec2<F64> {
  if @is_turned() { vec2(@window.y, @window.x) } else { @window }
}

// The sea may lie under panels, but only as far as the lineup.
pub fn Camera.meters_per_pixel(self) -> F64 {
  to_sea = max(@frame().x - @head_cover, 1.0)
  to_lineup = max(to_sea - @sea_cover - board_room, 1.0)
  along = max(grid.width / to_sea, (grid.width - lineup.first_row_x) / to_lineup)
  max(along, grid.height / @frame().y) / @zoom
}

pub fn Camera.view(self) -> Camera2d {
  size = @frame() * @meters_per_pixel()
  Camera2d { top_left: (@center - size / 2.0).to_f32(), size: size.to_f32() }
}

pub fn Camera.place_under(self, pixel: Vec2<F64>) -> Place {
  @center + @to_map(pixel - @window / 2.0)
}

// A movement across the window, as one across the map.
fn Camera.to_map(self, pixels: Vec2<F64>) -> Vec2<F64> {
  (if @is_turned() { vec2(-pixels.y, pixels.x) } else { pixels }) * @meters_per_pixel()
}

// What was under the gesture stays under it. In a chase, only the zoom is the player's to choose.
pub fn Camera.move(edit self, motion: Motion) {
  if @mode is :chasing {
    @chase_zoom = (@chase_zoom * motion.scale).clamp(1.0, closest_zoom)
    return
  }

  grabbed = @place_under(vec2(motion.x - motion.dx, motion.y - motion.dy))
  @zoom = (@zoom * motion.scale).clamp(1.0, closest_zoom)
  @center += grabbed - @place_under(vec2(motion.x, motion.y))
  @hold()
}

// Stops any glide back to the whole map. A chase goes on.
pub fn Camera.hold(edit self) {
  if @mode is :chasing { return }

  @mode = :held
  @stay_on_map()
}

// Glides toward a close view of a place.
pub fn Camera.chase(edit self, place: Place, seconds: F64) {
  @mode = :chasing
  @glide(place + vec2(90.0, 0.0), @chase_zoom, seconds)
}

// Glides toward the view of the whole map, unless the player has chosen another.
pub fn Camera.pull_back(edit self, seconds: F64) {
  if @mode is :held { return }

  @mode = :overview
  (corner, far_corner) = @bounds()
  @glide((corner + far_corner) / 2.0, 1.0, seconds)
}

fn Camera.glide(edit self, center: Place, zoom: F64, seconds: F64) {
  @center = @center.mix(center, 1 - (seconds * -1.6).exp())
  @zoom *= (zoom / @zoom).pow(1 - (seconds * -0.9).exp())
  @stay_on_map()
}

// The corners of the map, and of the room that the panels need beyond its ends.
fn Camera.bounds(self) -> (Place, Place) {
  west = min(lineup.first_row_x - (@sea_cover + board_room) * @meters_per_pixel(), 0.0)
  (vec2(west, 0.0), vec2(grid.width + @head_cover * @meters_per_pixel(), grid.height))
}

fn Camera.stay_on_map(edit self) {
  (corner, far_corner) = @bounds()
  middle = (corner + far_corner) / 2.0
  slack = (middle - corner - @frame() * (@meters_per_pixel() / 2)).max(Vec2.zero())
  @center = @center.max(middle - slack).min(middle + slack)
}
