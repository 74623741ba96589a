// The map is a grid of square cells, numbered in rows from the northwest corner. The sea lies to
// the west, so upstream is east. Places are in meters from that corner, with y running south.
import vectors { Vec2, vec2 }

pub const columns = 320
pub const rows = 144
pub const cell_count = columns * rows
pub const cell_meters = 10.0
pub const width = 3200.0
pub const height = 1440.0

// Water and mud are both counted in whole liters, and this many fill a cell one meter deep. So an
// amount in a cell is also a height, in hundredths of a millimeter.
pub const liters_per_meter = 100_000

pub type Cell = Int where 0 <= it < cell_count
pub type Column = Int where 0 <= it < columns
pub type Row = Int where 0 <= it < rows
pub type Place = Vec2<F64>

pub fn cell_at(column: Column, row: Row) -> Cell { row * columns + column }

pub fn cells_across(column: Column) -> List<Cell> {
  List.filled_by(rows, row => cell_at(column, row))
}

// Whether two cells share a side. The end of one row isn't beside the start of the next.
pub spec fn are_neighbors(a: Int, b: Int) -> Bool {
  (a % columns - b % columns).abs() + (a / columns - b / columns).abs() == 1
}

pub fn center(cell: Cell) -> Place {
  claim is_on_map(result)

  vec2(F64(cell % columns) + 0.5, F64(cell / columns) + 0.5) * cell_meters
}

pub fn is_on_map(place: Place) -> Bool { 0 <= place.x <= width and 0 <= place.y <= height }

// Whether a cell's center is within this many meters of a place, both along the map and across it.
pub spec fn is_within(meters: F64, cell: Cell, place: Place) -> Bool {
  gap(cell % columns, place.x) <= meters and gap(cell / columns, place.y) <= meters
}

// How far it is from the middle of a column to an x, or from the middle of a row to a y.
pub spec fn gap(line: Column, meters: F64) -> F64 { (F64(line) * 10 + 5 - meters).abs() }

// A place that's off the map gets the nearest cell.
pub fn cell_under(place: Place) -> Cell {
  claim if is_on_map(place) { is_within(5.001, result, place) }

  cell_at(column_under(place.x), row_under(place.y))
}

pub fn column_under(x: F64) -> Column { (x / cell_meters).to_int_clamped(0, columns - 1) }

pub fn row_under(y: F64) -> Row { (y / cell_meters).to_int_clamped(0, rows - 1) }

// How far a place is from the line between two others, which may be the same.
pub fn distance_to_line(place: Place, from: Place, to: Place) -> F64 {
  span = to - from
  along = ((place - from).dot(span) / max(span.length_squared(), 0.01)).clamp(0.0, 1.0)
  (place - from - span * along).length()
}

pub fn to_meters(liters: i32) -> F64 { F64(liters) / F64(liters_per_meter) }

pub fn to_liters(meters: F64) -> i32 {
  i32((meters * F64(liters_per_meter)).to_int_clamped(-100_000_000, 100_000_000))
}

expect center(cell_count - 1) == vec2(width - 5.0, height - 5.0)
expect cell_under(vec2(39.0, 21.0)) == cell_at(3, 2)
expect cell_under(vec2(-50.0, 9000.0)) == cell_at(0, rows - 1)
expect is_on_map(vec2(0.0, 0.0)) and is_on_map(vec2(3200.0, 1440.0))
expect not [vec2(-0.1, 9.0), vec2(9.0, -0.1), vec2(3200.1, 9.0), vec2(9.0, 1440.1)].any(is_on_map)
expect to_liters(1.5) == 150_000 and to_meters(-50_000) == -0.5
