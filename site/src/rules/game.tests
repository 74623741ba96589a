import vectors { vec2 }
import ./earthworks { Works, engineer, pit_floor }
import ./grid { Place }
import ./lineup
import ./surfer

fn Game.run_tide(edit self) -> Entry {
  @let_sea_in()
  expect @estuary.phase is :flood
  while @estuary.phase is not :low_water { @step() }
  @entries.last() else panic("the tide wasn't logged")
}

fn Game.drag(edit self, tool: tools.Tool, path: [Place], reach: F64, seconds: F64) {
  for k in 1..path.size {
    for _ in 0..10 {
      @reshape(Sweep { tool, from: path[k - 1], to: path[k], reach, seconds: seconds / 10 })
    }
  }
}

test "each river has a wave for everyone as nature made it, which carries nobody to the end" {
  set_time_limit(5m)
  river = each(River.all)
  var game = Game(river)
  entry = game.run_tide()
  rides = entry.tracks.map(track => surfer.meters_upriver(track))
  expect rides == match river {
    :sabrina => [1173, 1215, 1253, 1266, 1257, 1184]
    :serpent => [830, 855, 822, 843, 797, 870]
    :braids => [1646, 1455, 1356, 1428, 1496, 1605]
  }

  for member, ended in entry.endings {
    expect ended == if river is :braids and member != 1 { :wave_faded } else { :hit_bank }
  }

  expect entry.tracks.all(track => track.size > 10)
  expect entry.best_meters == rides.max() and entry.finishers == 0
  expect game.tide_number() == 2 and game.crew.surfers.all(member => member.track.is_empty())
}

test "banking off the Great Pool carries surfers the whole way, and the old tracks remain" {
  set_time_limit(5m)
  var game = Game(:sabrina)
  natural = game.run_tide()

  borrow_pit = [vec2(1500.0, 1250.0), vec2(2600.0, 1350.0)]
  game.drag(:dredge, borrow_pit, 60, 0.5)
  game.drag(:dump, [vec2(1480.0, 520.0), vec2(1750.0, 540.0), vec2(2120.0, 670.0)], 40, 0.5)
  game.drag(:dump, [vec2(1650.0, 765.0), vec2(2000.0, 850.0)], 40, 0.5)
  game.drag(:dump, borrow_pit, 60, 2)
  banked = game.run_tide()

  expect banked.finishers >= 3 and banked.total_meters > natural.total_meters * 3 / 2
  expect natural.moved_liters == 0 and banked.moved_liters > 100_000_000
  expect game.entries == [natural, banked]
  expect logbook.record(game.entries)?.number == 2
  expect logbook.record([banked, Entry { ..banked, number: 3 }])?.number == 2
}

test "nobody lines up in a pit that was dug in a field beside the lineup" {
  var game = Game(:sabrina)
  game.drag(:dredge, [vec2(700.0, 200.0), vec2(1000.0, 200.0)], 70, 0.5)
  expect game.crew.surfers.map(member => member.place)
    == Game(:sabrina).crew.surfers.map(member => member.place)
}

fn Game.lineup(self) -> List<Place> { @crew.surfers.map(member => member.place) }

test "nobody lines up in a pit, and dams elsewhere move nobody, wherever they are" (works: Works) {
  set_time_limit(10m)
  var game = Game(works.river)
  (usual, ground) = (game.lineup(), works.build(grid.column_under(lineup.first_row_x)))
  game.revert_to(ground)
  for member, place in game.lineup() {
    expect ground.heights[grid.cell_under(place)] != pit_floor

    across = grid.cells_across(grid.column_under(place.x))
    is_bed_untouched =
      across.all(cell => ground.natural[cell] >= 0 or ground.heights[cell] == ground.natural[cell])
    if is_bed_untouched { expect place == usual[member] }
  }
}

test "when a dam buries one row of the lineup, nobody waits in a pond or on its sides" {
  var game = Game(:sabrina)
  game.drag(:dredge, [vec2(700.0, 150.0), vec2(1000.0, 150.0)], 70, 0.5)
  game.drag(:dump, [vec2(835.0, 300.0), vec2(835.0, 1400.0)], 25, 1)
  expect game.lineup().all(place => place.y > 220)
  expect game.lineup().count(place => game.estuary.mud.heights[grid.cell_under(place)] < 0) == 3
}

test "behind a dam, the surfers still line up in a channel that's cut from the sea" {
  var game = Game(:sabrina)
  game.drag(:dredge, [vec2(100.0, 250.0), vec2(1000.0, 250.0)], 45, 0.5)
  game.drag(:dump, [vec2(700.0, 400.0), vec2(700.0, 1200.0)], 25, 1)
  expect game.lineup().all(place => 205 < place.y < 295)
}

// The tide takes three minutes to reach the lineup.
test "nobody wastes a ride on the splash of mud that was dumped just before the tide" {
  var game = Game(:sabrina)
  game.drag(:dredge, [vec2(1500.0, 1300.0), vec2(1700.0, 1300.0)], 70, 0.5)
  game.drag(:dump, [vec2(740.0, 700.0), vec2(740.0, 900.0)], 70, 1.5)
  for _ in 0..6 { game.step() }
  game.let_sea_in()
  for _ in 0..100 { game.step() }
  expect game.estuary.phase is :flood
  expect game.crew.surfers.count(member => member.stance is :waiting) == 6
}

test "the Sabrina can be won by banking off its pool and its creek" {
  set_time_limit(5m)
  var game = Game(:sabrina)
  earthworks.bank_off_pool(edit game)

  // Without this bank, one rider turns up the creek.
  earthworks.bank_off_creek(edit game)
  entry = game.run_tide()
  expect entry.finishers == 6 and entry.endings == List.filled(6, Ending.finished)
}

test "the Serpent can be won by cutting through its necks" {
  set_time_limit(5m)
  var game = Game(:serpent)
  engineer(edit game, :dredge, vec2(1690, 740), vec2(2010, 740), 90)
  engineer(edit game, :dump, vec2(1560, 620), vec2(2100, 620), 45)
  engineer(edit game, :dredge, vec2(2400, 720), vec2(2760, 720), 80)
  engineer(edit game, :dump, vec2(2300, 830), vec2(2830, 830), 45)
  expect game.run_tide().finishers == 6
}

test "the Braids can be won by making one channel" {
  set_time_limit(5m)
  var game = Game(:braids)
  engineer(edit game, :dredge, vec2(1200, 770), vec2(1450, 780), 100)
  engineer(edit game, :dredge, vec2(1580, 610), vec2(1790, 610), 90)
  engineer(edit game, :dredge, vec2(1940, 740), vec2(2140, 790), 90)
  engineer(edit game, :dredge, vec2(2310, 690), vec2(2530, 740), 80)
  engineer(edit game, :dump, vec2(1100, 510), vec2(1650, 540), 45)
  engineer(edit game, :dump, vec2(1650, 540), vec2(2200, 580), 45)
  engineer(edit game, :dump, vec2(2200, 580), vec2(2800, 610), 45)
  engineer(edit game, :dump, vec2(1400, 990), vec2(2200, 890), 45)
  engineer(edit game, :dump, vec2(2200, 890), vec2(2850, 865), 45)
  expect game.run_tide().finishers == 6
}
