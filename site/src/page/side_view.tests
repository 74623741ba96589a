import ../rules/earthworks { Works, pit_floor }
import ../rules/mud { Mud }
import ../rules/rivers { River }

fn beds_shown(ground: Mud) -> List<Height> {
  var river = Estuary(ground.natural)
  river.restore(ground)
  soundings(river).map(sounding => i32((sounding.bed * 100_000).round().to_int_clamped()))
}

test "each untouched river has the side view that it always had" {
  river = each(River.all)
  var fingerprint = 0
  for k, sounding in soundings(Estuary(river.chart().heights())) {
    fingerprint += (k + 1) * Int(grid.to_liters(sounding.bed))
  }

  expect fingerprint == match river {
    :sabrina => -1_485_434_620
    :serpent => -1_401_012_661
    :braids => -1_321_327_585
  }
}

type Inland = Int where 60 <= it <= 290

test "the side view shows each dam and the open river, and never a pit, wherever they are" (
  works: Works,
  near: Inland,
) {
  set_time_limit(10m)
  ground = works.build(near)
  for k, bed in beds_shown(ground) {
    across = List.filled_by(grid.rows, row => grid.cell_at(k * columns_apart, row))
    natural_bed = across.filter(cell => ground.natural[cell] < 0)
    expect bed != pit_floor
    if natural_bed.all(cell => ground.heights[cell] == ground.natural[cell]) { expect bed < 0 }
    if natural_bed.all(cell => ground.heights[cell] > 0) { expect bed >= 0 }
  }
}
