// Why a ride ended.
import ./front
import ./grid { Cell }
import ./logbook
import ./surfer { Surfer }
import ./water { Water }

pub table Ending | title: Str {
  no_ride        | "No ride"
  finished       | "Finished"
  hit_bank       | "Hit the bank"
  wave_faded     | "Wave faded"
}

// A bank is looked for this many cells each way.
const bank_reach = 2

// The ending that a surfer has if the tide is over.
pub fn Ending.of(rider: Surfer) -> Ending {
  claim (result is :no_ride) == (rider.stance is :waiting)
  claim (result is :finished) == (rider.track.last() is some(end) and end.x >= 3100)
  claim (result is :hit_bank) == (result is not :finished and rider.stance is :fallen(true))

  end = rider.track.last() else return :no_ride
  if end.x >= logbook.finish_x { return :finished }
  if rider.stance is :fallen(true) { :hit_bank } else { :wave_faded }
}

// While the tide runs, only a fall gives an ending.
pub fn so_far(rider: Surfer) -> Ending? {
  if rider.stance is :fallen(_) { Ending.of(rider) } else { none }
}

// Whether any of the five by five cells around this one is too shallow for a board. The map's rim
// isn't a bank.
pub fn is_by_bank(water: Water, cell: Cell) -> Bool {
  claim result == any other: Cell {
    (other % 320 - cell % 320).abs() <= 2
      and (other / 320 - cell / 320).abs() <= 2
      and water.depths[other] < 30_000
  }

  (column, row) = (cell % grid.columns, cell / grid.columns)
  (west, east) = (max(column - bank_reach, 0), min(column + bank_reach, grid.columns - 1))
  (north, south) = (max(row - bank_reach, 0), min(row + bank_reach, grid.rows - 1))
  for y in north..=south {
    invariant every other: Cell {
      if north <= other / 320 < y and west <= other % 320 <= east { water.depths[other] >= 30_000 }
    }

    shallows = water.depths[grid.cell_at(west, y)..=grid.cell_at(east, y)]
    if shallows.any(depth => depth < front.least_depth) { return true }
  }

  false
}
