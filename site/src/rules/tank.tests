// A wave tank in the northwest corner of the map, for tests whose answers are known.
import vectors { vec2 }
import ./flow { Flow }
import ./grid { Place, cell_count }
import ./mud { Height }
import ./water { Water }

pub data Tank { ground: List<Height>, water: Water, flow: Flow = Flow.new() }

// `floor` and `level` give heights in meters. The tank is 1200 m long and `breadth` across.
pub fn Tank.new(breadth: F64, floor: fn(Place) -> F64, level: fn(Place) -> F64) -> Tank {
  var ground = List<Height>(), water = Water()
  for cell in 0..cell_count {
    place = grid.center(cell)
    ground.push(
      grid.to_liters(if place.x < 1200 and place.y < breadth { floor(place) } else { 9.0 })
    )
    water.trade_with_sea(cell, grid.to_liters(level(place)) - ground[cell])
  }

  Tank { ground, water }
}

// Water stands two meters deep behind a dam at 600 m, and one meter deep beyond it.
pub fn behind_dam(place: Place) -> F64 {
  if place.x < 600 { 1.0 } else { 0.0 }
}

pub fn Tank.run(edit self, seconds: F64) {
  for _ in 0..(seconds / flow.step_seconds).round().to_int_clamped() {
    @flow.step(edit @water, @ground)
  }
}

pub fn Tank.level(self, x: F64, y: F64) -> F64 {
  cell = grid.cell_under(vec2(x, y))
  grid.to_meters(@ground[cell] + @water.depths[cell])
}
