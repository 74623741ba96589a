import vectors { vec2 }
import ../rules/earthworks { Dam, Pit, Works, engineer, pit_floor }
import ../rules/game { Game }
import ../rules/mud { Height, Mud }
import ../rules/rivers { River }

expect outline([0.0, 2.0]) == "318,72 0,72 0,38.0 2,20.0"

fn beds_shown(ground: Mud) -> List<Height> {
  var river = Estuary(ground.natural)
  river.revert_to(ground)
  soundings(river).map(sounding => i32((sounding.bed * 100_000).round().to_int_clamped()))
}

// A fingerprint adds up the bed's heights, each times its place in the view, so that a change to
// any of them shows. The three weren't worked out by hand, but recorded from the program's own
// answers. If you mean to change a river or the view's path, look at the new picture, and then copy
// its fingerprint from the failure.
test "each untouched river's side view has its recorded fingerprint" {
  river = each(River.all)
  var fingerprint = 0
  for k, sounding in soundings(Estuary(river.chart().heights())) {
    fingerprint += (k + 1) * Int(grid.to_liters(sounding.bed))
  }

  expect fingerprint == match river {
    :sabrina => -1_485_434_620
    :serpent => -1_401_012_661
    :braids => -1_321_327_585
  }
}

type Inland = Int where 60 <= it <= 290

test "the side view shows each dam and the open river, and never a pit, wherever they are" (
  works: Works,
  near: Inland,
) {
  set_time_limit(10m)
  ground = works.build(near)
  for k, bed in beds_shown(ground) {
    across = grid.cells_across(k * columns_apart)
    natural_bed = across.filter(cell => ground.natural[cell] < 0)
    expect bed != pit_floor
    if natural_bed.all(cell => ground.heights[cell] == ground.natural[cell]) { expect bed < 0 }
    if natural_bed.all(cell => ground.heights[cell] > 0) { expect bed >= 0 }
  }
}

test "the side view keeps to the river, and not to a wider pool that has been banked off" {
  ground: List<Height> = List.filled_by(grid.cell_count, cell => match cell / grid.columns {
    70..=80 => grid.to_liters(-1)
    20..=50 => grid.to_liters(-2)
    else => grid.to_liters(3)
  })

  expect soundings(Estuary(ground)) == List.filled(160, Sounding { bed: -1, level: 0 })
}

// Whether the side view has water at each of these distances from the sea.
fn shows_water(ground: Mud, distances: [Int]) -> List<Bool> {
  beds = beds_shown(ground)
  distances.map(meters => beds[meters / 20] < 0)
}

test "the Great Pool doesn't pass for the river once it's banked off" {
  var game = Game(:sabrina)
  engineer(edit game, :dump, vec2(1480, 520), vec2(1750, 540), 45, seconds: 1)
  engineer(edit game, :dump, vec2(1750, 540), vec2(2120, 670), 45, seconds: 1)
  engineer(edit game, :dump, vec2(1760, 540), vec2(1760, 860), 45, seconds: 1)
  expect shows_water(game.estuary.mud, [1660, 1760, 1860]) == [true, false, true]
}

test "the side view follows a cut through a neck, where the old bend has been filled" {
  var game = Game(:serpent)
  engineer(edit game, :dredge, vec2(1690, 740), vec2(2010, 740), 90, seconds: 1)
  engineer(edit game, :dump, vec2(1840, 280), vec2(1840, 560), 45, seconds: 1)
  expect shows_water(game.estuary.mud, [1740, 1840, 1940]) == [true, true, true]
}

fn with_two_dams() -> Game {
  var game = Game(:sabrina)
  for x in [1300.0, 1460.0] {
    engineer(edit game, :dump, vec2(x, 480), vec2(x, 900), 45, seconds: 1)
  }

  game
}

test "the river is shown between two dams, even if all of it has been dredged" {
  game = with_two_dams()
  expect shows_water(game.estuary.mud, [1300, 1380, 1460]) == [false, true, false]

  var ground = copy game.estuary.mud
  for cell in 0..grid.cell_count {
    if ground.heights[cell] < 0 { ground.dredge(cell, 1) }
  }

  expect shows_water(ground, [1300, 1380, 1460]) == [false, true, false]
}

test "the river is shown between two dams, even if it has been narrowed all the way" {
  var game = with_two_dams()
  engineer(edit game, :dump, vec2(1300, 580), vec2(1460, 560), 45, seconds: 1)
  expect shows_water(game.estuary.mud, [1300, 1380, 1460]) == [false, true, false]
}

// The pits' banks make the first dam. The river runs southeast here, so the water beyond the two
// dams lies beside half of the stretch between them.
test "the river is shown between two dams on a bend" {
  dam = Dam { offset: 11, length: 5, height: 2, is_wall: false }
  pits =
    [(-20, 79, 4), (-10, 83, 4), (2, 79, 3)].map(((offset, row, side)) => Pit { offset, row, side })
  ground = Works { river: :serpent, dams: [dam], pits }.build(241)
  expect shows_water(ground, [2460, 2500, 2540]) == [true, true, false]
}
