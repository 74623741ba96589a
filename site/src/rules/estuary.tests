import vectors { vec2 }
import ./rivers { River }

fn Estuary.run(edit self, seconds: F64) {
  for _ in 0..(seconds / flow.step_seconds).round().to_int_clamped() { @step() }
}

fn Estuary.meters_at(self, x: F64, y: F64) -> F64 {
  grid.to_meters(@level(grid.cell_under(vec2(x, y))))
}

test "nothing stirs until the sea is let in" {
  var estuary = Estuary(River.sabrina.chart().heights())
  before = copy estuary.water
  estuary.run(10)
  expect estuary.water == before
  expect estuary.let_sea_in() and not estuary.let_sea_in()
}

test "a tide fills the estuary from the sea, and empties it again" {
  set_time_limit(5m)
  var estuary = Estuary(River.sabrina.chart().heights())
  before = copy estuary.water
  expect estuary.let_sea_in()

  estuary.run(200)
  expect estuary.meters_at(300, 720) > 2 and estuary.meters_at(2000, 740) == 0
  expect estuary.water.offshore < before.offshore - 1_000_000_000

  estuary.run(401)
  expect estuary.phase is :ebb and estuary.meters_at(2000, 740) > 1.5

  estuary.run(401)
  expect estuary.phase is :low_water and estuary.meters_at(2000, 740).abs() < 0.1
  expect estuary.water.offshore + estuary.water.depths.sum(depth => Int(depth))
    == water.total_liters
}

// The basin touches the other three edges, and each of its rows ends just before the sea's next.
test "a flood doesn't reach a basin that's walled off from the western edge" {
  var estuary = Estuary(List.filled_by(cell_count, cell => match cell % grid.columns {
    0..=9 | 11..=19 | 310..=319 => -100_000
    10 => 900_000
    else => 50_000
  }))

  before = copy estuary.water
  expect estuary.let_sea_in()
  estuary.run(100)
  expect estuary.meters_at(95, 720) > 2
  for cell, depth in estuary.water.depths {
    if cell % grid.columns >= 10 { expect depth == before.depths[cell] }
  }
}

fn Estuary.dab(edit self, tool: tools.Tool, x: F64, y: F64, seconds: F64) {
  @reshape(Sweep { tool, from: vec2(x, y), to: vec2(x + 100, y), reach: 40, seconds })
}

test "a sweep digs along its line, and no further than its reach" {
  var estuary = Estuary(List.filled(cell_count, 300_000))
  estuary.dab(:dredge, 1005, 505, 0.1)
  expect (estuary.meters_at(1005, 505), estuary.meters_at(1105, 505)) == (1.9, 1.9)
  expect 1.9 < estuary.meters_at(1055, 535) < 3
  expect (estuary.meters_at(1055, 545), estuary.meters_at(1145, 505)) == (3.0, 3.0)
}

test "a sweep that's off the map does nothing" {
  var estuary = Estuary(List.filled(cell_count, 300_000))
  estuary.dab(:dredge, 1000, -60, 1)
  expect estuary.mud.barge == 0
}

test "the sea waits until the mud has been put somewhere, and then the dredger waits" {
  var estuary = Estuary(List.filled(cell_count, 300_000))
  estuary.dab(:dredge, 1005, 505, 0.16)
  expect not estuary.let_sea_in()

  estuary.dab(:dump, 2005, 505, 0.1)
  expect estuary.meters_at(2055, 505) == 4.8
  expect estuary.let_sea_in()

  estuary.dab(:dredge, 2005, 505, 0.1)
  expect estuary.meters_at(2055, 505) == 4.8
}

data Dab { tool: tools.Tool, column: u8, row: u8, tenths: u8 }
type Dabs = List<Dab> where it.size <= 12

test "whatever is dug, the tide neither blows up nor loses water or mud" (dabs: Dabs) {
  var estuary = Estuary(List.filled_by(cell_count, cell => if cell % grid.columns < 12 {
    -100_000
  } else {
    100_000
  }))

  for dab in dabs {
    estuary.dab(dab.tool, F64(dab.column) - 50, F64(dab.row) * 6 - 20, F64(dab.tenths) / 10)
  }

  estuary.reshape(Sweep {
    tool: :dump,
    from: vec2(3000.0, 700.0),
    to: vec2(3000.0, 700.0),
    reach: 300,
    seconds: 9,
  })

  expect estuary.let_sea_in()
  estuary.run(60)
  expect estuary.mud.heights.sum(it => Int(it)) == 100_000 * 144 * (308 - 12)
  expect estuary.water.offshore + estuary.water.depths.sum(it => Int(it)) == water.total_liters
  for cell in 0..cell_count { expect grid.to_meters(estuary.level(cell)) < 6 }
}
