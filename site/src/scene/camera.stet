// Which part of the map the window shows. In a tall window the map is turned, so that the river
// runs up the screen.
import shading { Camera2d }
import vectors { Vec2, vec2 }
import extra/gestures { Motion }
import ../rules/grid { Place }

const middle: Place = vec2(grid.width / 2, grid.height / 2)

const closest_zoom = 8.0

// A camera that's `held` stays where the player has put it.
type Mode = overview | chasing | held

// `window` is in the page's pixels. At a `zoom` of 1.0, the whole map shows.
pub type Camera {
  window: Vec2<F64> = vec2(1280.0, 800.0),
  center: Place = middle,
  zoom: F64 = 1.0,
  chase_zoom: F64 = 3.8,
  mode: Mode = :overview,
}

pub fn Camera.new() -> Camera { Camera {} }

pub fn Camera.resize(edit self, width: F64, height: F64) {
  @window = vec2(max(width, 1.0), max(height, 1.0))
}

pub fn Camera.is_turned(self) -> Bool { @window.y > @window.x }

// The window's size along the river and across it.
fn Camera.frame(self) -> Vec2<F64> {
  if @is_turned() { vec2(@window.y, @window.x) } else { @window }
}

pub fn Camera.meters_per_pixel(self) -> F64 {
  max(grid.width / @frame().x, grid.height / @frame().y) / @zoom
}

pub fn Camera.view(self) -> Camera2d {
  size = @frame() * @meters_per_pixel()
  Camera2d { top_left: (@center - size / 2.0).to_f32(), size: size.to_f32() }
}

pub fn Camera.place_under(self, pixel: Vec2<F64>) -> Place {
  @center + @to_map(pixel - @window / 2.0)
}

// A movement across the window, as one across the map.
fn Camera.to_map(self, pixels: Vec2<F64>) -> Vec2<F64> {
  (if @is_turned() { vec2(-pixels.y, pixels.x) } else { pixels }) * @meters_per_pixel()
}

// What was under the gesture stays under it. In a chase, only the zoom is the player's to choose.
pub fn Camera.move(edit self, motion: Motion) {
  if @mode is :chasing {
    @chase_zoom = (@chase_zoom * motion.scale).clamp(1.0, closest_zoom)
    return
  }

  grabbed = @place_under(vec2(motion.x - motion.dx, motion.y - motion.dy))
  @zoom = (@zoom * motion.scale).clamp(1.0, closest_zoom)
  @center += grabbed - @place_under(vec2(motion.x, motion.y))
  @mode = :held
  @stay_on_map()
}

// Glides toward a close view of a place.
pub fn Camera.chase(edit self, place: Place, seconds: F64) {
  @mode = :chasing
  @glide(place + vec2(90.0, 0.0), @chase_zoom, seconds)
}

// Glides toward the view of the whole map, unless the player has chosen another.
pub fn Camera.pull_back(edit self, seconds: F64) {
  if @mode is :held { return }

  @mode = :overview
  @glide(middle, 1.0, seconds)
}

fn Camera.glide(edit self, center: Place, zoom: F64, seconds: F64) {
  @center = @center.mix(center, 1 - (seconds * -1.6).exp())
  @zoom *= (zoom / @zoom).pow(1 - (seconds * -0.9).exp())
  @stay_on_map()
}

fn Camera.stay_on_map(edit self) {
  slack = (middle - @frame() * (@meters_per_pixel() / 2)).max(Vec2.zero())
  @center = @center.max(middle - slack).min(middle + slack)
}
