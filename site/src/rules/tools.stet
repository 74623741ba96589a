// The three tools, and what one short sweep of each does to the mud.
import ./grid { Cell, Place }
import ./mud { Mud }

pub type Tool = dredge | dump | restore

// These tools move so many meters of mud in a second of play, and change their rate as the ground
// passes a certain height. So dredging all but stops at a depth that suits a bore, and dumping goes
// slowly enough under water to stop at a shoal.
table Scoop | first_rate: F64 | turning_height: F64 | later_rate: F64 {
  dredge    | 11.0            | -1.0                | 0.4
  dump      | 6.0             | 0.0                 | 18.0
}

// A tool goes straight from one place to the next, and a stroke is made of many such sweeps.
// `unfinished` has the cells that Restore passed over earlier in the same stroke, when the barge
// was too empty or too full to do them.
pub data Sweep {
  tool: Tool,
  from: Place,
  to: Place,
  reach: F64,
  seconds: F64,
  unfinished: Set<Cell> = Set(),
}

pub fn Sweep.work(self, edit mud: Mud) {
  claim mud.natural == old mud.natural
  claim @tool is not :restore or @restores(old mud, mud)

  match @tool {
    :dredge => @scoop(edit mud, :dredge)
    :dump => @scoop(edit mud, :dump)
    :restore => mud.restore(@left_to_restore(mud))
  }
}

// The cells that the ring has passed over are done, as far as the barge allows, and no other has
// changed.
pub spec fn Sweep.restores(self, before: Mud, after: Mud) -> Bool {
  after.is_restored_from(before) and every cell: Cell {
    if @has_passed(cell) {
      after.is_done_with(cell)
    } else {
      after.heights[cell] == before.heights[cell]
    }
  }
}

pub spec fn Sweep.has_passed(self, cell: Cell) -> Bool {
  grid.distance_to_line(grid.center(cell), @from, @to) < @reach or @unfinished.has(cell)
}

pub fn Sweep.left_to_restore(self, mud: Mud) -> Set<Cell> {
  claim every cell: Cell {
    result.has(cell)
      == (@tool is :restore and @has_passed(cell) and mud.heights[cell] != mud.natural[cell])
  }

  var left = Set<Cell>()
  if @tool is not :restore { return left }

  for cell in 0..grid.cell_count {
    invariant every other: Cell {
      left.has(other)
        == (other < cell and @has_passed(other) and mud.heights[other] != mud.natural[other])
    }

    if mud.heights[cell] == mud.natural[cell] { continue }
    if @meters_from(cell) < @reach or @unfinished.has(cell) { left.add(cell) }
  }

  left
}

fn Sweep.meters_from(self, cell: Cell) -> F64 {
  grid.distance_to_line(grid.center(cell), @from, @to)
}

fn Sweep.scoop(self, edit mud: Mud, scoop: Scoop) {
  claim mud.natural == old mud.natural

  (corner, far_corner) = (@from.min(@to) - @reach, @from.max(@to) + @reach)
  for row in grid.row_under(corner.y)..=grid.row_under(far_corner.y) {
    for column in grid.column_under(corner.x)..=grid.column_under(far_corner.x) {
      @scoop_cell(edit mud, scoop, grid.cell_at(column, row))
    }
  }
}

fn Sweep.scoop_cell(self, edit mud: Mud, scoop: Scoop, cell: Cell) {
  off_center = @meters_from(cell) / @reach
  seconds = @seconds * max(1 - off_center.powi(4), 0.0).powi(2)
  liters = max(grid.to_liters(scoop.meters_moved(grid.to_meters(mud.heights[cell]), seconds)), 0)
  match scoop {
    :dredge => mud.dredge(cell, liters)
    :dump => mud.dump(cell, liters)
  }
}

// The rate may change partway, so that one long sweep does what many short ones do.
fn Scoop.meters_moved(self, height: F64, seconds: F64) -> F64 {
  to_turn = if self is :dredge { height - @turning_height } else { @turning_height - height }
  first_seconds = min(seconds, max(to_turn, 0.0) / @first_rate)
  first_seconds * @first_rate + (seconds - first_seconds) * @later_rate
}

expect Scoop.dredge.meters_moved(4.5, 3.0) == 5.5 + 1.0
expect Scoop.dump.meters_moved(-1.5, 0.5) == 1.5 + 4.5
