// The shallow-water equations. Depths belong to cells, and speeds to the edges between them. Water
// that crosses an edge takes its momentum along (Stelling and Duinmeijer, 2003), which is what lets
// a wave steepen into a bore and then travel at the right speed.
import vectors { Vec2, vec2 }
import ./grid { Cell, cell_count, cell_meters, columns, rows, to_meters }
import ./mud { Height }
import ./water { Water }

pub const step_seconds = 0.4
pub const gravity = 9.81
const bed_friction = 0.002

// Faster water could leave a cell by two edges and more than empty it in one step.
const top_speed = 9.0

// Anything thinner than this many meters clings to the ground.
const film = 0.005

// The edges that face one way. Each has the number of the cell before it, and leads to the cell
// that's `stride` further on. `crossed` is the meters of depth that went over it in the last step.
pub type Edges {
  stride: Int where 1 <= it <= columns,
  pub readonly speeds: List<F32> = List.filled(cell_count, 0),
  next_speeds: List<F32> = List.filled(cell_count, 0),
  crossed: List<F32> = List.filled(cell_count, 0),
}
  claim @speeds.size == cell_count and @next_speeds.size == cell_count
  claim @stride == 1 or @stride == columns
  // The edges at the map's rim never move, so they're walls.
  claim every edge: Cell {
    is_inside(edge, @stride) or @speeds[edge] == 0 and @next_speeds[edge] == 0
  }

spec fn is_inside(edge: Int, stride: Int) -> Bool {
  if stride == 1 { edge % columns < columns - 1 } else { edge < cell_count - columns }
}

pub type Flow {
  pub readonly east: Edges = Edges { stride: 1 },
  pub readonly south: Edges = Edges { stride: columns },
}

pub fn Flow.new() -> Flow { Flow {} }

pub fn Flow.step(edit self, edit water: Water, ground: [Height]) {
  claim water.offshore == old water.offshore
  claim every cell: Cell {
    if (old water).is_far_from(cell) { water.depths[cell] == 0 }
  }

  @east.accelerate(@south, water, ground)
  @south.accelerate(@east, water, ground)
  @east.carry(edit water, ground)
  @south.carry(edit water, ground)
}

// The water's velocity in a cell, in meters a second.
pub fn Flow.current(self, cell: Cell) -> Vec2<F64> {
  vec2(@east.speed_through(cell), @south.speed_through(cell))
}

fn Edges.speed_through(self, cell: Cell) -> F64 {
  (F64(@speeds[cell]) + or_wall(@speeds, cell - @stride)) / 2
}

// Nothing moves beyond the rim.
inline fn or_wall(values: [F32], edge: Int) -> F64 {
  if 0 <= edge < cell_count { F64(values[edge]) } else { 0.0 }
}

// How many columns and rows of these edges lie inside the rim.
fn Edges.extent(self) -> (Int, Int) {
  if @stride == 1 { (columns - 1, rows) } else { (columns, rows - 1) }
}

fn Edges.accelerate(edit self, sideways: Edges, water: Water, ground: [Height]) {
  claim @stride == old @stride
  claim every edge: Cell {
    if is_inside(edge, @stride) and water.depths[edge] == 0 and water.depths[edge + @stride] == 0 {
      @speeds[edge] == 0
    }
  }

  (across, down) = @extent()
  for row in 0..down {
    for edge in row * columns..row * columns + across {
      is_dry = water.depths[edge] == 0 and water.depths[edge + @stride] == 0
      @next_speeds[edge] = if is_dry { 0 } else { F32(@next_speed(edge, sideways, water, ground)) }
    }
  }

  swap(edit @speeds, edit @next_speeds)
}

fn Edges.next_speed(self, edge: Cell, sideways: Edges, water: Water, ground: [Height]) -> F64 {
  beyond = edge + @stride
  level = ground[edge] + water.depths[edge]
  level_beyond = ground[beyond] + water.depths[beyond]
  over_sill = to_meters(max(level, level_beyond) - max(ground[edge], ground[beyond]))
  if over_sill < film { return 0.0 }

  depth = to_meters(water.depths[edge] + water.depths[beyond]) / 2
  slope = to_meters(level - level_beyond) / cell_meters
  speed = @mixed_speed(edge, sideways, depth) + gravity * slope * step_seconds
  drag = bed_friction * speed.abs() * step_seconds / over_sill
  (speed / (1 + drag)).clamp(-top_speed, top_speed)
}

// Water has just arrived at this edge from as many as four neighboring edges. Each part keeps the
// momentum that it came with, so the speed becomes an average that's weighted by volume.
fn Edges.mixed_speed(self, edge: Cell, sideways: Edges, depth: F64) -> F64 {
  (behind, ahead) = (edge - @stride, edge + @stride)
  (left, right) = (edge - sideways.stride, edge + sideways.stride)
  from_behind = max(or_wall(@crossed, behind) + F64(@crossed[edge]), 0.0) / 2
  from_ahead = max(-F64(@crossed[ahead] + @crossed[edge]), 0.0) / 2
  from_left =
    max(or_wall(sideways.crossed, left) + or_wall(sideways.crossed, left + @stride), 0.0) / 2
  from_right = max(-F64(sideways.crossed[edge] + sideways.crossed[ahead]), 0.0) / 2

  arrived = from_behind + from_ahead + from_left + from_right
  stayed = max(depth - arrived, 0.0)
  momentum = stayed * F64(@speeds[edge])
    + from_behind * or_wall(@speeds, behind)
    + from_ahead * F64(@speeds[ahead])
    + from_left * or_wall(@speeds, left)
    + from_right * or_wall(@speeds, right)
  momentum / (stayed + arrived)
}

// Only the water that stands above the higher of two cells' floors can cross between them.
fn Edges.carry(edit self, edit water: Water, ground: [Height]) {
  claim water.offshore == old water.offshore
  claim every cell: Cell {
    if @speeds[cell] == 0 and (cell < @stride or @speeds[cell - @stride] == 0) {
      water.depths[cell] == (old water).depths[cell]
    }
  }

  for edge, speed in @speeds {
    if speed == 0 {
      @crossed[edge] = 0
      continue
    }

    (from, to) = if speed > 0 { (edge, edge + @stride) } else { (edge + @stride, edge) }
    over_sill = water.depths[from] - max(ground[to] - ground[from], 0)
    share = F64(speed.abs()) * step_seconds / cell_meters
    moved = to_meters(water.pour(from, to, max(grid.to_liters(to_meters(over_sill) * share), 0)))
    @crossed[edge] = F32(if speed > 0 { moved } else { -moved })
  }
}
