// One surfer's tide. steering.stet proposes where to go, and this module decides whether the wave
// there holds the surfer up.
import vectors { Vec2, vec2 }
import ./ending
import ./estuary { Estuary }
import ./flow { step_seconds }
import ./front
import ./grid { Cell, Place }

// A track gets a point each time that the surfer has gone this many meters.
const track_spacing = 8.0

// Nobody goes more than this many meters in a step, which is 12.5 meters a second.
const longest_step = 5.0

// A rider's `footing` is the cell whose front holds the board up. `is_by_bank` is as it was at the
// step of the fall.
pub type Stance = waiting | riding(footing: Cell) | fallen(is_by_bank: Bool)

pub type Surfer {
  pub readonly place: Place,
  pub readonly velocity: Vec2<F64> = Vec2.zero(),
  pub readonly stance: Stance = :waiting,
  pub readonly track: List<Place> = [],
}
  claim grid.is_on_map(@place)
  claim (@stance is :waiting) == @track.is_empty()

pub fn Surfer.new(place: Place) -> Surfer {
  proved require grid.is_on_map(place)

  Surfer { place }
}

pub fn Surfer.is_riding(self) -> Bool { @stance is :riding(_) }

// The length of a ride. Weaving from side to side adds nothing.
pub fn meters_upriver(track: [Place]) -> Int {
  ((track.last()?.x else 0.0) - (track.first()?.x else 0.0)).round().to_int_clamped(0, 9999)
}

// Nobody is up on dry land, or without a rideable front under the board.
pub spec fn Surfer.is_fairly_up(self, estuary: Estuary) -> Bool {
  :riding(footing) = @stance else return true
  estuary.water.depths[grid.cell_under(@place)] >= front.least_depth
    and under_board(@place).has(footing)
    and grid.is_within(10.001, footing, @place)
    and front.at(estuary, footing).is_rideable()
}

// A surfer who has a footing is always up, except that there's no second ride in a tide.
pub spec fn Surfer.is_up_if_able(self, before: Surfer, estuary: Estuary) -> Bool {
  @is_riding() == (before.stance is not :fallen(_) and footing_at(estuary, @place) is not none)
    and (@stance is :waiting) == (before.stance is :waiting and not @is_riding())
}

// A fall in this step is judged by the water that's around the surfer now.
pub spec fn Surfer.is_fairly_down(self, before: Surfer, estuary: Estuary) -> Bool {
  :fallen(is_by_bank) = @stance else return true
  before.stance is :fallen(_)
    or is_by_bank == ending.is_by_bank(estuary.water, grid.cell_under(@place))
      and identical(@track, before.track + [@place])
}

// In one step, a surfer goes no more than five meters, and a fall is never undone or judged again.
// A track only ever gains the place where its rider is.
pub spec fn Surfer.is_a_step_from(self, before: Surfer) -> Bool {
  (@place - before.place).length_squared() <= 25
    and (before.stance is not :fallen(_) or @stance == before.stance)
    and (identical(@track, before.track)
      or before.stance is not :fallen(_) and identical(@track, before.track + [@place]))
}

// A move that's too long, or that would leave the map, is refused.
pub fn Surfer.step(edit self, estuary: Estuary, velocity: Vec2<F64>) {
  claim @is_fairly_up(estuary) and @is_a_step_from(old self)
  claim @is_up_if_able(old self, estuary) and @is_fairly_down(old self, estuary)

  // Any other move is made.
  spec wanted = old @place + velocity * 0.4
  claim if grid.is_on_map(wanted) and (wanted - old @place).length_squared() <= 25 {
    identical(@place, wanted)
  } else {
    identical(@place, old @place)
  }

  to = @place + velocity * step_seconds
  if grid.is_on_map(to) and (to - @place).length_squared() <= longest_step * longest_step {
    (@place, @velocity) = (to, velocity)
  } else {
    @velocity = Vec2.zero()
  }

  if @stance is :fallen(_) { return }

  match footing_at(estuary, @place) {
    some(footing) => @stance = :riding(footing)
    none if @is_riding() =>
      @stance = :fallen(ending.is_by_bank(estuary.water, grid.cell_under(@place)))
    none => return
  }

  is_near_last = @track.last() is some(last) and (@place - last).length() < track_spacing
  if @stance is :fallen(_) or not is_near_last { @track.push(@place) }
}

fn footing_at(estuary: Estuary, place: Place) -> Cell? {
  claim (result is not none)
    == (estuary.water.depths[grid.cell_under(place)] >= 30_000
      and any cell in under_board(place) { front.at(estuary, cell).is_rideable() })

  if estuary.water.depths[grid.cell_under(place)] < front.least_depth { return none }
  under_board(place).first_where(cell => front.at(estuary, cell).is_rideable())
}

// The four cells whose centers surround a place.
fn under_board(place: Place) -> [Cell; 4] {
  // They're all near the board, and no cell that's nearer is left out. The slack is for rounding.
  claim if grid.is_on_map(place) {
    every cell in result { grid.is_within(10.001, cell, place) }
  }

  claim every cell: Cell {
    if grid.is_on_map(place) and grid.is_within(9.999, cell, place) { result.has(cell) }
  }

  (west, east) = either_side(place.x, grid.columns)
  (north, south) = either_side(place.y, grid.rows)
  [
    grid.cell_at(west, north),
    grid.cell_at(east, north),
    grid.cell_at(west, south),
    grid.cell_at(east, south),
  ]
}

// Of this many columns or rows, the two whose middles surround a point. Both are found from one
// division, since two could round apart and skip the one between them.
fn either_side(meters: F64, count: Int) -> (Int, Int) {
  require 1 <= count <= grid.columns
  claim 0 <= result.0 <= result.1 < count
  claim if 0 <= meters <= F64(count) * 10 {
    grid.gap(result.0, meters) <= 10.001 and grid.gap(result.1, meters) <= 10.001
  }

  claim every line: grid.Column {
    if line < count and grid.gap(line, meters) <= 9.999 { line == result.0 or line == result.1 }
  }

  next = ((meters + grid.cell_meters / 2) / grid.cell_meters).to_int_clamped(0, count)
  prove every line: grid.Column {
    if line < count and grid.gap(line, meters) <= 9.999 { line <= next <= line + 1 }
  } by {
    if line < count and grid.gap(line, meters) <= 9.999 {
      prove F64(line) + 0.00005 <= (meters + 5) / 10 <= F64(line) + 1.99995
      prove line <= next
      prove next <= line + 1
    }
  }

  (max(next - 1, 0), min(next, count - 1))
}

expect under_board(vec2(12.0, 18.0)) == [320, 321, 640, 641]
expect under_board(vec2(14.999999999999998, 14.999999999999998)).has(321)
expect under_board(vec2(0.0, 0.0)) == [0, 0, 0, 0]
expect under_board(vec2(3200.0, 1431.0)) == [45_759, 45_759, 46_079, 46_079]
