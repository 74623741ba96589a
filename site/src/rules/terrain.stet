// Turns a few strokes on a chart into the height of every cell. Everything here is in meters.
import shading
import vectors { vec2 }
import ./grid { Place }
import ./mud { Height }

// A cut across the river at `x`. Its middle is at `y`, and it has this width and depth at low
// water.
pub data Section { x: F64, y: F64, width: F64, depth: F64 }
pub Section is vector

// A stroke with round ends. It's a pool or a creek if it's a hollow, and else a shoal or an island.
pub data Feature { from: Place, to: Place, radius: F64, height: F64, is_hollow: Bool }

// The sections run from west to east, and reach past both edges of the map.
pub data Chart { sections: List<Section>, features: List<Feature> }

pub fn Chart.heights(self) -> List<Height> {
  cuts = List.filled_by(grid.columns + 1, column => @section_at(F64(column) * grid.cell_meters))
  List.filled_by(grid.cell_count, cell => {
    (place, column) = (grid.center(cell), cell % grid.columns)
    var height = valley(place, cuts[column], cuts[column + 1])
    for feature in @features { height = feature.shape(place, height) }
    grid.to_liters(min(with_marsh(height), plain(place)))
  })
}

// A Catmull-Rom spline through the sections.
pub fn Chart.section_at(self, x: F64) -> Section {
  last = @sections.size - 1
  next = @sections.partition_point(section => section.x <= x).clamp(1, last)
  (a, b) = (@sections[max(next - 2, 0)], @sections[next - 1])
  (c, d) = (@sections[next], @sections[min(next + 1, last)])
  t = (x - b.x) / (c.x - b.x)
  b + ((c - a) + ((a * 2.0 - b * 5.0 + c * 4.0 - d) + ((b - c) * 3.0 + d - a) * t) * t) * (t / 2)
}

// The farmland, whose lowest meadows go under at high water.
fn plain(place: Place) -> F64 { 3.35 + wobble(place, 260) * 0.75 + wobble(place, 70) * 0.2 }

// Banks level off into salt marsh before they reach the fields.
fn with_marsh(height: F64) -> F64 { min(height, 2.1 + (height - 2.1) * 0.22) }

// The river's floor, and the flats that rise from it. They're broadest where the river is.
fn valley(place: Place, section: Section, next: Section) -> F64 {
  slant = vec2(1.0, (next.y - section.y) / grid.cell_meters).length()
  ragged = wobble(place, 110) * min(section.width * 0.07, 26.0) + wobble(place, 37) * 4
  from_middle = max((place.y - section.y).abs() / slant + ragged, 0.0)
  ashore = from_middle - section.width / 2
  if ashore > 0 { return ashore / (7 + section.width * 0.06) }

  bars = 1 + wobble(vec2(place.x * 0.35, place.y), 55) * 0.22
  section.depth * ((from_middle * 2 / section.width).powi(4) - 1) * bars
}

fn Feature.shape(self, place: Place, ground: F64) -> F64 {
  distance = grid.distance_to_line(place, @from, @to)
  if distance > @radius * 2 + 150 { return ground }

  beyond = distance - @radius * (1 + wobble(place, 80) * 0.35)
  if @is_hollow {
    return min(ground, if beyond > 0 { beyond * 0.07 } else { @height * (1 - (beyond / 25).exp()) })
  }

  max(ground, min(@height, min(@height, 0.0) - beyond * (0.025 + max(@height, 0.0) * 0.012)))
}

// Smooth noise from -1 to 1, whose bumps are `size` meters apart.
fn wobble(place: Place, size: F64) -> F64 {
  F64(shading.noise((place.rotate(vec2(0.8, 0.6)) / size).to_f32())) * 2 - 1
}
