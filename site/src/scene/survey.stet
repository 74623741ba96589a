// The estuary's state as textures, for shaders to read. Nothing on the GPU feeds back into the
// rules.
import gpu
import graphics { Texture }
import shading { Rgba, Vec2, floor, rgba, smoothstep, vec2 }
import ../rules/estuary { Estuary }
import ../rules/front
import ../rules/grid { columns, rows }

pub const map_size: Vec2 = vec2(F32(grid.width), F32(grid.height))
const cell_meters = F32(grid.cell_meters)
const liters_per_meter = F32(grid.liters_per_meter)
const rideable_slope = F32(front.least_drop) / liters_per_meter / (2 * cell_meters)

// Less water than this many meters isn't shown.
const puddle: F32 = 0.02

pub type Survey { ground: Texture, body: Texture, surface: Texture }

// `worked` is how many meters the player has added here, or taken away if it's negative.
pub data Ground { height: F32, slope: Vec2, worked: F32 }

// `depth` is negative on dry land, which gives a shoreline that's finer than the cells.
pub data Body { depth: F32, level: F32, current: Vec2 }

// `breaking` is 1.0 on a rising front that's just steep enough to ride. `ahead` is roughly how many
// meters it is from the front's steepest line, and is negative behind that.
pub data Surface { slope: Vec2, breaking: F32, ahead: F32 }

pub fn Survey.new() -> Survey { Survey { ground: blank(), body: blank(), surface: blank() } }

fn blank() -> Texture { graphics.create_writable_texture(columns, rows) }

// ## Filling the textures

// There are fewer steps than frames, so `blend` goes from the last step's water to this one's.
pub fn Survey.update(self, estuary: Estuary, blend: F32) {
  heights = gpu.Buffer.of<i32>(estuary.mud.heights)
  @survey_ground(heights, gpu.Buffer.of<i32>(estuary.mud.natural))

  (earlier, later) =
    (gpu.Buffer.of<i32>(estuary.earlier_depths), gpu.Buffer.of<i32>(estuary.water.depths))
  soundings = Soundings { heights, earlier, later, blend }
  (east, south) =
    (gpu.Buffer.of(estuary.flow.east.speeds), gpu.Buffer.of(estuary.flow.south.speeds))
  @body.fill((x, y) => {
    level = soundings.level_or_nearby(x, y)
    rgba(level - meters(soundings.heights, x, y), level, speed(east, x, y), speed(south, x, y))
  })

  @surface.fill((x, y) => soundings.surface(x, y))
}

fn Survey.survey_ground(self, heights: gpu.Buffer<i32>, natural: gpu.Buffer<i32>) {
  @ground.fill((x, y) => {
    rise = vec2(
      meters(heights, x +% 1, y) - meters(heights, x -% 1, y),
      meters(heights, x, y +% 1) - meters(heights, x, y -% 1),
    )
    (height, slope) = (meters(heights, x, y), rise / (2 * cell_meters))
    rgba(height, slope.x, slope.y, height - meters(natural, x, y))
  })
}

data Soundings {
  heights: gpu.Buffer<i32>,
  earlier: gpu.Buffer<i32>,
  later: gpu.Buffer<i32>,
  blend: F32,
}

fn Soundings.depth(self, x: Int, y: Int) -> F32 {
  shading.mix(meters(@earlier, x, y), meters(@later, x, y), @blend)
}

fn Soundings.level_or(self, x: Int, y: Int, if_dry: F32) -> F32 {
  depth = @depth(x, y)
  shading.mix(if_dry, meters(@heights, x, y) + depth, smoothstep(puddle, 0.3, depth))
}

// Under a dry cell, the surface is carried on from the water beside it.
fn Soundings.level_or_nearby(self, x: Int, y: Int) -> F32 {
  (height, depth) = (meters(@heights, x, y), @depth(x, y))
  if depth > puddle { return height + depth }

  var sum = (height - 0.6) * 0.001, weight: F32 = 0.001
  for k in 0..9 {
    (near_x, near_y) = (x +% (k % 3 - 1), y +% (k / 3 - 1))
    near_depth = max(@depth(near_x, near_y) - puddle, 0)
    sum += (meters(@heights, near_x, near_y) + near_depth) * near_depth
    weight += near_depth
  }

  min(sum / weight, height - puddle)
}

fn Soundings.surface(self, x: Int, y: Int) -> Rgba {
  depth = @depth(x, y)
  here = meters(@heights, x, y) + depth
  (west, east) = (@level_or(x -% 1, y, here), @level_or(x +% 1, y, here))
  (north, south) = (@level_or(x, y -% 1, here), @level_or(x, y +% 1, here))
  slope = vec2(east - west, south - north) / (2 * cell_meters)
  rise = meters(@later, x, y) - meters(@earlier, x, y)
  breaking = slope.length() / rideable_slope * smoothstep(0, 0.02, rise)
  curvature = (west + east + north + south - 4 * here) / (cell_meters * cell_meters)
  rgba(slope.x, slope.y, breaking, curvature) * smoothstep(puddle, 0.3, depth)
}

fn index(x: Int, y: Int) -> Int { y.clamp(0, rows - 1) * columns + x.clamp(0, columns - 1) }

fn meters(liters: gpu.Buffer<i32>, x: Int, y: Int) -> F32 {
  F32(liters.items()[index(x, y)]) / liters_per_meter
}

fn speed(speeds: gpu.Buffer<F32>, x: Int, y: Int) -> F32 { speeds.items()[index(x, y)] }

// ## Reading them

// How many meters a place is beyond the map's northern or southern edge. It's negative inside.
pub fn beyond_rim(at: Vec2) -> F32 { max(-at.y, at.y - map_size.y) }

// Beyond the rim, the last row of cells goes on forever. Reading it from a place that wanders keeps
// the coast there from being a straight line.
pub fn wandering(at: Vec2) -> Vec2 {
  at + vec2((shading.noise(at / 130) - 0.4) * smoothstep(0, 120, beyond_rim(at)) * 110, 0)
}

pub fn Survey.ground_at(self, at: Vec2) -> Ground {
  texel = smoothly(@ground, at)
  Ground { height: texel.r, slope: texel.gb(), worked: texel.a }
}

pub fn Survey.body_at(self, at: Vec2) -> Body {
  texel = smoothly(@body, at)
  Body { depth: texel.r, level: texel.g, current: texel.ba() }
}

// A front is concave ahead of its steepest line and convex behind, so its curvature says where that
// line is to a fraction of a cell.
pub fn Survey.surface_at(self, at: Vec2) -> Surface {
  texel = smoothly(@surface, at)
  Surface {
    slope: texel.rg(),
    breaking: texel.b,
    ahead: 130 * texel.a / (texel.rg().length() + 0.001),
  }
}

// A cubic B-spline, made from four blended samples, which hides the grid's corners.
fn smoothly(texture: Texture, at: Vec2) -> Rgba {
  (across, down) = (spline_taps(at.x), spline_taps(at.y))
  upper = texture.sample(vec2(across.0, down.0) / map_size)
    .mix(texture.sample(vec2(across.1, down.0) / map_size), across.2)
  lower = texture.sample(vec2(across.0, down.1) / map_size)
    .mix(texture.sample(vec2(across.1, down.1) / map_size), across.2)
  upper.mix(lower, down.2)
}

// The two places to sample along one axis, and the second one's share.
fn spline_taps(at: F32) -> (F32, F32, F32) {
  cell = floor(at / cell_meters - 0.5)
  t = at / cell_meters - 0.5 - cell
  (first, last) = ((1 - t).powi(3) / 6, t.powi(3) / 6)
  second = (4 - 6 * t * t + 3 * t.powi(3)) / 6
  share = 1 - first - second
  (
    (cell - 0.5 + second / (first + second)) * cell_meters,
    (cell + 1.5 + last / share) * cell_meters,
    share,
  )
}
