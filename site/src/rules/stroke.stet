// One short movement of the dredger.
import ./grid { Cell, Place }
import ./mud { Mud }

// These are the meters of mud that a tool moves in a second of play. Work under water is slower,
// which makes it easy to stop at a shallow channel or a shoal.
pub table Tool | dry_rate: F64 | wet_rate: F64 {
  dredge       | 18.0          | 2.0
  dump         | 18.0          | 7.0
}

pub data Stroke { tool: Tool, from: Place, to: Place, radius: F64, seconds: F64 }

pub fn Stroke.work(self, edit mud: Mud) {
  claim mud.natural == old mud.natural

  (corner, far_corner) = (@from.min(@to) - @radius, @from.max(@to) + @radius)
  for row in grid.row_under(corner.y)..=grid.row_under(far_corner.y) {
    for column in grid.column_under(corner.x)..=grid.column_under(far_corner.x) {
      @work_cell(edit mud, grid.cell_at(column, row))
    }
  }
}

fn Stroke.work_cell(self, edit mud: Mud, cell: Cell) {
  off_center = grid.distance_to_line(grid.center(cell), @from, @to) / @radius
  rate = if mud.heights[cell] > 0 { @tool.dry_rate } else { @tool.wet_rate }
  liters = max(grid.to_liters(rate * @seconds * max(1 - off_center.powi(2), 0.0).powi(2)), 0)
  match @tool {
    :dredge => mud.dredge(cell, liters)
    :dump => mud.dump(cell, liters)
  }
}
