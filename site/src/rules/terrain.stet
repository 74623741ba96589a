// Turns a few strokes on a chart into the height of every cell. Everything here is in meters.
import shading
import vectors { vec2 }
import ./grid { Place }
import ./mud { Height }

// A cut across the river at `x`. Its middle is at `y`, and it has this width and depth at low
// water.
pub data Section { x: F64, y: F64, width: F64, depth: F64 }
pub Section is vector

// A stroke with round ends. It's a pool or a creek if it's a hollow, and else a shoal or an island.
pub data Feature { from: Place, to: Place, radius: F64, height: F64, is_hollow: Bool }

// The sections run from west to east, and reach past both edges of the map.
pub data Chart { sections: List<Section>, features: List<Feature> }

pub fn Chart.heights(self) -> List<Height> {
  cuts = List.filled_by(grid.columns, column => @section_at(grid.center(column).x))
  List.filled_by(grid.cell_count, cell => {
    place = grid.center(cell)
    var height = valley(place, nearest(cuts, place))
    for feature in @features { height = feature.shape(place, height) }
    grid.to_liters(min(with_marsh(height), plain(place)))
  })
}

// There's a cut for each column. Only those nearby can matter, as the banks are never wide.
fn nearest(cuts: [Section], place: Place) -> Section {
  nearby = cuts[grid.column_under(place.x - 200)..grid.column_under(place.x + 200) + 1]
  nearby.min_by(cut => cut.distance_squared(place))
    else panic("a place has at least its own column")
}

fn Section.distance_squared(self, place: Place) -> F64 {
  (@x - place.x) * (@x - place.x) + (@y - place.y) * (@y - place.y)
}

// A Catmull-Rom spline through the sections.
fn Chart.section_at(self, x: F64) -> Section {
  last = @sections.size - 1
  next = @sections.partition_point(section => section.x <= x).clamp(1, last)
  (a, b) = (@sections[max(next - 2, 0)], @sections[next - 1])
  (c, d) = (@sections[next], @sections[min(next + 1, last)])
  t = (x - b.x) / (c.x - b.x)
  bend = (a * 2.0 - b * 5.0 + c * 4.0 - d) + ((b - c) * 3.0 + d - a) * t
  Section { ..b + (c - a + bend * t) * (t / 2), x }
}

// The farmland, whose lowest meadows go under at high water.
fn plain(place: Place) -> F64 { 3.35 + wobble(place, 260) * 0.75 + wobble(place, 70) * 0.2 }

// Banks level off into salt marsh before they reach the fields.
fn with_marsh(height: F64) -> F64 { min(height, 2.1 + (height - 2.1) * 0.22) }

// The river's floor, and the flats that rise from it. They're broadest where the river is.
fn valley(place: Place, section: Section) -> F64 {
  ragged = wobble(place, 110) * min(section.width * 0.07, 26.0) + wobble(place, 37) * 4
  from_middle = max(section.distance_squared(place).sqrt() + ragged, 0.0)
  ashore = from_middle - section.width / 2
  if ashore > 0 { return ashore / (7 + section.width * 0.06) }

  bars = 1 + wobble(vec2(place.x * 0.35, place.y), 55) * 0.22
  section.depth * ((from_middle * 2 / section.width).powi(4) - 1) * bars
}

fn Feature.shape(self, place: Place, ground: F64) -> F64 {
  if grid.distance_to_line(place, @from, @to) > @radius * 2 + 190 { return ground }

  // The stroke wanders, and tapers toward its end.
  bent = place + vec2(wobble(place + 900.0, 120), wobble(place, 130)) * 32.0
  taper =
    1.2 - 0.6 * ((place - @from).dot(@to - @from) / (@to - @from).length_squared()).clamp(0.0, 1.0)
  beyond = grid.distance_to_line(bent, @from, @to) - @radius * (taper + wobble(place, 80) * 0.2)
  if @is_hollow {
    return min(ground, if beyond > 0 { beyond * 0.07 } else { @height * (1 - (beyond / 25).exp()) })
  }

  max(ground, min(@height, min(@height, 0.0) - beyond * (0.025 + max(@height, 0.0) * 0.012)))
}

// Smooth noise from -1 to 1, whose bumps are `size` meters apart.
fn wobble(place: Place, size: F64) -> F64 {
  F64(shading.noise((place.rotate(vec2(0.8, 0.6)) / size).to_f32())) * 2 - 1
}
