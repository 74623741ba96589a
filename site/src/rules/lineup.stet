// Where the surfers wait for a tide. It depends on nothing but the mud.
import ./channels { Channel }
import ./grid { Cell, Column, Place }
import ./mud { Mud }
import ./tide

// The surfers wait in two rows, of which the first is this many meters from the sea.
pub const first_row_x = 840.0
const row_gap = 30.0

// This many places, which are spread across the water and take turns between the two rows.
pub fn places(mud: Mud, count: Size) -> List<Place> {
  claim result.size == count

  sea = channels.of_sea(mud, 0)
  rows = [first_row_x, first_row_x + row_gap].map(x => way_across(mud, sea, grid.column_under(x)))
  List.filled_by(count, member => {
    slot = (member + 1) % count
    waiting_place(mud, rows[slot % 2], (F64(slot) + 1.5) / F64(count + 2))
  })
}

// Where a column is crossed by the water that joins the sea, or else by the river behind a dam.
// With neither, any water there is a landlocked pit, so it's dry ground.
fn way_across(mud: Mud, sea: [List<Channel>], column: Column) -> List<Cell> {
  open = cells_in(sea[column])
  if not open.is_empty() { return open }

  dammed = cells_in(channels.of_river(mud)[column])
  if not dammed.is_empty() { return dammed }

  dry_way_across(mud, column)
}

// The dry ground that the sea reaches first as it rises, a meter at a time, or all of it if the sea
// can't get that far.
fn dry_way_across(mud: Mud, column: Column) -> List<Cell> {
  across = grid.cells_across(column)

  // A pit's dug sides are dry, and would otherwise be the lowest ground.
  has_pit = across.any(cell => mud.heights[cell] < 0)
  dry = across.filter(cell => not has_pit or mud.heights[cell] >= max(mud.natural[cell], 0))
  for meters in [1.0, 2.0, tide.high_meters] {
    flooded = cells_in(channels.of_sea(mud, grid.to_liters(meters))[column])
    way = dry.filter(cell => flooded.has(cell))
    if not way.is_empty() { return way }
  }

  if dry.is_empty() { across } else { dry }
}

fn cells_in(across: [Channel]) -> List<Cell> { across.flat_map(channel => channel.cells()) }

// The place that's this share of the way across the deep water, or the lowest if there's none.
fn waiting_place(mud: Mud, across: [Cell], share: F64) -> Place {
  deep = across.filter(cell => grid.to_meters(mud.heights[cell]) < -0.4)
  chosen = deep.get((share * F64(deep.size)).to_int_clamped())
    else across.min_by(cell => mud.heights[cell])
    else panic("the tide has some way across every column")
  grid.center(chosen)
}
