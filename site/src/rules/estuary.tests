import vectors { vec2 }
import ./rivers { River }

fn Estuary.run(edit self, seconds: F64) {
  for _ in 0..(seconds / flow.step_seconds).round().to_int_clamped() { @step() }
}

fn Estuary.meters_at(self, x: F64, y: F64) -> F64 {
  grid.to_meters(@level(grid.cell_under(vec2(x, y))))
}

test "nothing stirs until the sea is let in" {
  var estuary = Estuary(River.sabrina.chart().heights())
  before = copy estuary.water
  estuary.run(10)
  expect estuary.water == before
  expect estuary.let_sea_in() and not estuary.let_sea_in()
}

test "a tide fills the estuary from the sea, and empties it again" {
  set_time_limit(120s)
  var estuary = Estuary(River.sabrina.chart().heights())
  before = copy estuary.water
  expect estuary.let_sea_in()

  estuary.run(200)
  expect estuary.meters_at(300, 720) > 2 and estuary.meters_at(2000, 740) == 0
  expect estuary.water.offshore < before.offshore - 1_000_000_000

  estuary.run(401)
  expect estuary.phase is :ebb and estuary.meters_at(2000, 740) > 1.5

  estuary.run(401)
  expect estuary.phase is :low_water and estuary.meters_at(2000, 740).abs() < 0.1
  expect estuary.water.offshore + estuary.water.depths.sum(depth => Int(depth))
    == water.total_liters
}
