// One short movement of the dredger.
import ./grid { Cell, Place }
import ./mud { Mud }

// These are the meters of mud that a tool moves in a second of play. Work under water is slower,
// which makes it easy to stop at a shallow channel or a shoal.
pub table Tool | dry_rate: F64 | wet_rate: F64 {
  dredge       | 18.0          | 3.5
  dump         | 18.0          | 6.0
}

pub data Stroke { tool: Tool, from: Place, to: Place, radius: F64, seconds: F64 }

pub fn Stroke.work(self, edit mud: Mud) {
  claim mud.natural == old mud.natural

  (corner, far_corner) = (@from.min(@to) - @radius, @from.max(@to) + @radius)
  for row in grid.row_under(corner.y)..=grid.row_under(far_corner.y) {
    for column in grid.column_under(corner.x)..=grid.column_under(far_corner.x) {
      @work_cell(edit mud, grid.cell_at(column, row))
    }
  }
}

fn Stroke.work_cell(self, edit mud: Mud, cell: Cell) {
  off_center = grid.distance_to_line(grid.center(cell), @from, @to) / @radius
  seconds = @seconds * max(1 - off_center.powi(4), 0.0).powi(2)
  liters = max(grid.to_liters(@tool.meters_moved(grid.to_meters(mud.heights[cell]), seconds)), 0)
  match @tool {
    :dredge => mud.dredge(cell, liters)
    :dump => mud.dump(cell, liters)
  }
}

// The rate changes as the ground passes low water, so one long stroke does what many short ones do.
fn Tool.meters_moved(self, height: F64, seconds: F64) -> F64 {
  (to_waterline, first_rate, later_rate) = match self {
    :dredge => (max(height, 0.0), @dry_rate, @wet_rate)
    :dump => (max(-height, 0.0), @wet_rate, @dry_rate)
  }

  first_seconds = min(seconds, to_waterline / first_rate)
  first_seconds * first_rate + (seconds - first_seconds) * later_rate
}

expect Tool.dredge.meters_moved(4.5, 0.75) == 4.5 + 1.75
expect Tool.dump.meters_moved(-1.5, 0.5) == 1.5 + 4.5
