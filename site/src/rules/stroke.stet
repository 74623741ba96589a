// One short movement of the dredger.
import ./grid { Cell, Place }
import ./mud { Mud }

// A tool moves so many meters of mud in a second of play, and changes its rate as the ground passes
// a certain height. So dredging all but stops at a depth that suits a bore, and dumping goes slowly
// enough under water to stop at a shoal.
pub table Tool | first_rate: F64 | turning_height: F64 | later_rate: F64 {
  dredge       | 11.0            | -1.0                | 0.4
  dump         | 6.0             | 0.0                 | 18.0
}

pub data Stroke { tool: Tool, from: Place, to: Place, radius: F64, seconds: F64 }

pub fn Stroke.work(self, edit mud: Mud) {
  claim mud.natural == old mud.natural

  (corner, far_corner) = (@from.min(@to) - @radius, @from.max(@to) + @radius)
  for row in grid.row_under(corner.y)..=grid.row_under(far_corner.y) {
    for column in grid.column_under(corner.x)..=grid.column_under(far_corner.x) {
      @work_cell(edit mud, grid.cell_at(column, row))
    }
  }
}

fn Stroke.work_cell(self, edit mud: Mud, cell: Cell) {
  off_center = grid.distance_to_line(grid.center(cell), @from, @to) / @radius
  seconds = @seconds * max(1 - off_center.powi(4), 0.0).powi(2)
  liters = max(grid.to_liters(@tool.meters_moved(grid.to_meters(mud.heights[cell]), seconds)), 0)
  match @tool {
    :dredge => mud.dredge(cell, liters)
    :dump => mud.dump(cell, liters)
  }
}

// The rate may change partway, so that one long stroke does what many short ones do.
fn Tool.meters_moved(self, height: F64, seconds: F64) -> F64 {
  to_turn = if self is :dredge { height - @turning_height } else { @turning_height - height }
  first_seconds = min(seconds, max(to_turn, 0.0) / @first_rate)
  first_seconds * @first_rate + (seconds - first_seconds) * @later_rate
}

expect Tool.dredge.meters_moved(4.5, 3.0) == 5.5 + 1.0
expect Tool.dump.meters_moved(-1.5, 0.5) == 1.5 + 4.5
