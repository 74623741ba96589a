// The river seen from the side, where the tide can be watched as it steepens into a step.
import ../rules/channels { Channel }
import ../rules/estuary { Estuary }
import ../rules/grid { Column, Row }
import ../rules/tally { Tally }

const columns_apart = 2

// These are heights in meters above low water.
pub data Sounding { bed: F64, level: F64 }

pub fn soundings(estuary: Estuary) -> List<Sounding> {
  river = channels.of_river(estuary.mud)
  var all = List<Sounding>(), row: Row = grid.rows / 2
  for column in 0..grid.columns by columns_apart {
    row = midstream(river[column], row) else nearest_dry_row(estuary, column, row)
    cell = grid.cell_at(column, row)
    all.push(Sounding {
      bed: grid.to_meters(estuary.mud.heights[cell]),
      level: grid.to_meters(estuary.level(cell)),
    })
  }

  all
}

// The middle of a column's main channel, which is a wide one that's near the last column's.
fn midstream(across: [Channel], last: Row) -> Row? {
  across.min_by(channel => 2 * (channel.middle() - last).abs() - channel.width())?.middle()
}

// Where the river is dammed, the view carries straight on, but steps around any pit.
fn nearest_dry_row(estuary: Estuary, column: Column, last: Row) -> Row {
  rows = List<Row>.filled_by(grid.rows, row => row)
  dry = rows.filter(row => estuary.mud.heights[grid.cell_at(column, row)] >= 0)
  dry.min_by(row => (row - last).abs()) else last
}

// The corners of a shape that's filled from these heights down, in a picture of 318 by 72.
fn outline(heights: [F64]) -> Text {
  var points = "318,72 0,72"
  for k, height in heights {
    points.add(" {k * columns_apart},{(38 - height * 9).to_fixed(1)}")
  }

  points
}

fn cubic_meters(liters: Int) -> Text { "{(liters / 1000).with_commas()} m³" }

pub view SideView(along: List<Sounding>, tally: Tally) {
  // The sea's figure takes up what's rounded off the others, so that the three always add up.
  sea = tally.sea + tally.river % 1000 + tally.land % 1000

  <section class="side-view panel" aria-label="The water">
    <svg viewBox="0 0 318 72" role="img" aria-label="The river from the side">
      <polygon class="water" points={outline(along.map(sounding => sounding.level))}/>
      <polygon class="bed" points={outline(along.map(sounding => sounding.bed))}/>
    </svg>
    <dl>
      <div><dt>"Sea"</dt><dd>{cubic_meters(sea)}</dd></div>
      <div><dt>"River"</dt><dd>{cubic_meters(tally.river)}</dd></div>
      <div><dt>"Flooded land"</dt><dd>{cubic_meters(tally.land)}</dd></div>
    </dl>
  </section>
}
