// The river seen from the side, where the tide can be watched as it steepens into a step.
import ../rules/estuary { Estuary }
import ../rules/grid { Column }
import ../rules/tally { Tally }

const columns_apart = 2

// These are heights in meters above low water.
pub data Sounding { bed: F64, level: F64 }

pub fn soundings(estuary: Estuary) -> List<Sounding> {
  List.filled_by(grid.columns / columns_apart, k => midstream(estuary, k * columns_apart))
}

// The middle of the widest channel in a column, or the middle of the map if it has none.
fn midstream(estuary: Estuary, column: Column) -> Sounding {
  var run = 0, widest = 0, middle = grid.rows / 2
  for row in 0..grid.rows {
    run = if estuary.mud.heights[grid.cell_at(column, row)] < 0 { run + 1 } else { 0 }
    if run > widest { (widest, middle) = (run, row - run / 2) }
  }

  cell = grid.cell_at(column, middle)
  Sounding {
    bed: grid.to_meters(estuary.mud.heights[cell]),
    level: grid.to_meters(estuary.level(cell)),
  }
}

// The corners of a shape that's filled from these heights down, in a picture of 318 by 72.
fn outline(heights: [F64]) -> Text {
  var points = "318,72 0,72"
  for k, height in heights {
    points.add(" {k * columns_apart},{(38 - height * 9).to_fixed(1)}")
  }

  points
}

expect outline([0.0, 2.0]) == "318,72 0,72 0,38.0 2,20.0"

fn cubic_meters(liters: Int) -> Text { "{(liters / 1000).with_commas()} m³" }

pub view SideView(along: List<Sounding>, tally: Tally) {
  // The sea's figure takes up what's rounded off the others, so that the three always add up.
  sea = tally.sea + tally.river % 1000 + tally.land % 1000

  <section class="side-view panel" aria-label="The water">
    <svg viewBox="0 0 318 72" role="img" aria-label="The river from the side">
      <polygon class="water" points={outline(along.map(sounding => sounding.level))}/>
      <polygon class="bed" points={outline(along.map(sounding => sounding.bed))}/>
    </svg>
    <dl>
      <div><dt>"Sea"</dt><dd>{cubic_meters(sea)}</dd></div>
      <div><dt>"River"</dt><dd>{cubic_meters(tally.river)}</dd></div>
      <div><dt>"Flooded land"</dt><dd>{cubic_meters(tally.land)}</dd></div>
    </dl>
  </section>
}
