// What the water's surface is doing at one cell, and whether that would hold a surfer up.
import vectors { Vec2, vec2 }
import ./estuary { Estuary }
import ./flow
import ./grid { Cell, cell_meters, columns, rows }

// A board needs 30 cm of water under it.
pub const least_depth = 30_000

// The surface has to drop 70 cm across two cells, which is a slope of about 1 in 29.
pub const least_drop = 70_000

// A front has to move east by more than one cell in this many steps, which is 1.25 meters a second.
const slowest_steps = 20

type Change = i32 where -4_000_000 <= it <= 4_000_000

// `drop_east` is how much lower the surface is in the next cell east than in the next one west, and
// `drop_south` likewise. `rise` is how much this cell's own rose in the last step.
pub data Front { depth: i32, drop_east: Change, drop_south: Change, rise: Change }

// The cells at the rim lack a neighbor, so they have no front.
pub fn at(estuary: Estuary, cell: Cell) -> Front {
  depth = estuary.water.depths[cell]
  if not (0 < cell % columns < columns - 1 and 0 < cell / columns < rows - 1) {
    return Front { depth, drop_east: 0, drop_south: 0, rise: 0 }
  }

  Front {
    depth,
    drop_east: surface(estuary, cell - 1, cell) - surface(estuary, cell + 1, cell),
    drop_south: surface(estuary, cell - columns, cell) - surface(estuary, cell + columns, cell),
    rise: depth - estuary.earlier_depths[cell],
  }
}

// A bank is not a wave, so a neighbor with too little water counts as level with the cell.
fn surface(estuary: Estuary, neighbor: Cell, cell: Cell) -> i32 {
  estuary.level(if estuary.water.depths[neighbor] < least_depth { cell } else { neighbor })
}

pub fn Front.is_rideable(self) -> Bool {
  claim result == is_a_wave(@depth, @rise, @drop_east, @drop_south)

  @depth >= least_depth and @is_steep() and @is_moving_upstream()
}

pub fn Front.is_steep(self) -> Bool { @drop_squared() >= least_drop * least_drop }

// A slope under rising water is traveling downhill, by its rise over its steepness. This compares
// the eastward part of that with the slowest that will do, so a standing wave doesn't count.
pub fn Front.is_moving_upstream(self) -> Bool {
  @rise > 0 and 2 * slowest_steps * Int(@rise) * Int(@drop_east) > @drop_squared()
}

fn Front.drop_squared(self) -> Int {
  Int(@drop_east) * Int(@drop_east) + Int(@drop_south) * Int(@drop_south)
}

// This points downhill, and its length is 1.0 where the front is just steep enough.
pub fn Front.steepness(self) -> Vec2<F64> {
  vec2(F64(@drop_east), F64(@drop_south)) / F64(least_drop)
}

// How fast the front is traveling downhill, in meters a second.
pub fn Front.speed(self) -> F64 {
  2 * cell_meters * F64(@rise) / max(F64(@drop_squared()).sqrt(), 1.0) / flow.step_seconds
}

// This says what a rideable front means for the water itself, without the formulas above.
pub proof fn only_a_wave_is_rideable(estuary: Estuary, cell: Cell) {
  require at(estuary, cell).is_rideable()

  // The cell isn't dry, and its water is rising.
  claim estuary.water.depths[cell] >= 30_000
  claim estuary.water.depths[cell] > estuary.earlier_depths[cell]

  // The surface is higher on the seaward side, and falls by 70 cm across the cell.
  spec east = above(estuary, cell - 1, cell) - above(estuary, cell + 1, cell)
  spec south = above(estuary, cell - columns, cell) - above(estuary, cell + columns, cell)
  claim east > 0 and east * east + south * south >= 70_000 * 70_000
}

// This is the whole rule, both ways, so no front that meets it drops a rider.
pub proof fn every_such_wave_is_rideable(estuary: Estuary, cell: Cell) {
  spec depth = estuary.water.depths[cell]
  spec rise = depth - estuary.earlier_depths[cell]
  spec east = above(estuary, cell - 1, cell) - above(estuary, cell + 1, cell)
  spec south = above(estuary, cell - columns, cell) - above(estuary, cell + columns, cell)
  spec is_at_rim = cell % 320 is 0 | 319 or cell / 320 is 0 | 143
  claim at(estuary, cell).is_rideable() == (not is_at_rim and is_a_wave(depth, rise, east, south))
}

// A slope that falls by `drop` in 20 m, and rises by `rise` in 0.4 s, is going downhill at
// 50 * rise / drop meters a second. A share of east / drop is eastward, and has to beat 1.25.
spec fn is_a_wave(depth: Int, rise: Int, east: Int, south: Int) -> Bool {
  drop_squared = east * east + south * south
  depth >= 30_000
    and drop_squared >= 70_000 * 70_000
    and rise > 0
    and 100 * 50 * rise * east > 125 * drop_squared
}

// How far a neighbor's water stands above a cell's. Shallows and banks count for nothing.
spec fn above(estuary: Estuary, neighbor: Int, cell: Cell) -> Int {
  (depths, heights) = (estuary.water.depths, estuary.mud.heights)
  if not (0 <= neighbor < grid.cell_count) or depths[neighbor] < 30_000 { return 0 }
  heights[neighbor] + depths[neighbor] - heights[cell] - depths[cell]
}
