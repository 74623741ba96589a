import vectors { vec2 }
import ../rules/earthworks { Dam, Pit, Works, pit_floor }
import ../rules/mud { Mud }
import ../rules/rivers { River }
import ../rules/tools { Sweep, Tool }

fn beds_shown(ground: Mud) -> List<Height> {
  var river = Estuary(ground.natural)
  river.revert_to(ground)
  soundings(river).map(sounding => i32((sounding.bed * 100_000).round().to_int_clamped()))
}

test "each untouched river has the side view that it always had" {
  river = each(River.all)
  var fingerprint = 0
  for k, sounding in soundings(Estuary(river.chart().heights())) {
    fingerprint += (k + 1) * Int(grid.to_liters(sounding.bed))
  }

  expect fingerprint == match river {
    :sabrina => -1_485_434_620
    :serpent => -1_401_012_661
    :braids => -1_321_327_585
  }
}

type Inland = Int where 60 <= it <= 290

test "the side view shows each dam and the open river, and never a pit, wherever they are" (
  works: Works,
  near: Inland,
) {
  set_time_limit(10m)
  ground = works.build(near)
  for k, bed in beds_shown(ground) {
    across = grid.cells_across(k * columns_apart)
    natural_bed = across.filter(cell => ground.natural[cell] < 0)
    expect bed != pit_floor
    if natural_bed.all(cell => ground.heights[cell] == ground.natural[cell]) { expect bed < 0 }
    if natural_bed.all(cell => ground.heights[cell] > 0) { expect bed >= 0 }
  }
}

// One slow pass of a tool, between places in meters. The mud is found or left along the map's edge.
fn work(edit ground: Mud, tool: Tool, from: (F64, F64), to: (F64, F64), reach: F64 = 45) {
  edge = Sweep {
    tool: if tool is :dump { :dredge } else { :dump },
    from: vec2(900.0, 1400.0),
    to: vec2(3100.0, 1400.0),
    reach: 110,
    seconds: 0.2,
  }

  edge.work(edit ground)
  Sweep { tool, from: vec2(from.0, from.1), to: vec2(to.0, to.1), reach, seconds: 1 }.work(
    edit ground
  )
}

// Whether the side view has water at each of these distances from the sea.
fn shows_water(ground: Mud, distances: [Int]) -> List<Bool> {
  beds = beds_shown(ground)
  distances.map(meters => beds[meters / 20] < 0)
}

test "the Great Pool doesn't pass for the river once it's banked off" {
  var ground = Mud(River.sabrina.chart().heights())
  work(edit ground, :dump, (1480, 520), (1750, 540))
  work(edit ground, :dump, (1750, 540), (2120, 670))
  work(edit ground, :dump, (1760, 540), (1760, 860))
  expect shows_water(ground, [1660, 1760, 1860]) == [true, false, true]
}

test "the side view follows a cut through a neck, where the old bend has been filled" {
  var ground = Mud(River.serpent.chart().heights())
  work(edit ground, :dredge, (1690, 740), (2010, 740), reach: 90)
  work(edit ground, :dump, (1840, 280), (1840, 560))
  expect shows_water(ground, [1740, 1840, 1940]) == [true, true, true]
}

test "the river is shown between two dams, even if all of it has been dredged" {
  var ground = Mud(River.sabrina.chart().heights())
  for x in [1300.0, 1460.0] { work(edit ground, :dump, (x, 480), (x, 900)) }
  expect shows_water(ground, [1300, 1380, 1460]) == [false, true, false]
  for cell in 0..grid.cell_count {
    if ground.heights[cell] < 0 { ground.dredge(cell, 1) }
  }

  expect shows_water(ground, [1300, 1380, 1460]) == [false, true, false]
}

test "the river is shown between two dams, even if it has been narrowed all the way" {
  var ground = Mud(River.sabrina.chart().heights())
  for x in [1300.0, 1460.0] { work(edit ground, :dump, (x, 480), (x, 900)) }
  work(edit ground, :dump, (1300, 580), (1460, 560))
  expect shows_water(ground, [1300, 1380, 1460]) == [false, true, false]
}

// The pits' banks make the first dam. The river runs southeast here, so the water beyond the two
// dams lies beside half of the stretch between them.
test "the river is shown between two dams on a bend" {
  dam = Dam { offset: 11, length: 5, height: 2, is_wall: false }
  pits =
    [(-20, 79, 4), (-10, 83, 4), (2, 79, 3)].map(((offset, row, side)) => Pit { offset, row, side })
  ground = Works { river: :serpent, dams: [dam], pits }.build(241)
  expect shows_water(ground, [2460, 2500, 2540]) == [true, true, false]
}
