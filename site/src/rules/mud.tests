fn flat() -> Mud { Mud(List.filled(cell_count, 0)) }

test "only mud that was dredged can be dumped" {
  var mud = flat()
  mud.dump(1, 900)
  expect mud.heights[1] == 0

  mud.dredge(0, 400)
  mud.dump(1, 900)
  expect (mud.heights[0], mud.heights[1], mud.barge) == (-400, 400, 0)
  expect mud.moved_liters() == 400
}

test "dredging stops at the deepest cut, and when the barge is full" {
  var mud = flat()
  for cell in 0..1001 { mud.dredge(cell, barge_liters) }
  expect (mud.heights[999], mud.heights[1000], mud.barge) == (deepest_cut, 0, barge_liters)

  mud.dump(2000, barge_liters)
  expect mud.heights[2000] == highest_bank
}

fn first_cells(count: Int) -> Set<Cell> { Set.of(List<Cell>.filled_by(count, cell => cell)) }

test "restoring stops at the natural height, even below the deepest cut" {
  var mud = Mud(List.filled_by(cell_count, cell => if cell == 0 { -350_000 } else { 0 }))
  mud.dredge(1, 900)
  mud.dump(0, 700)
  mud.restore(Set.of<Cell>([0]))
  expect (mud.heights[0], mud.heights[1], mud.barge) == (-350_000, -900, 900)

  mud.restore(first_cells(3))
  expect mud.heights == mud.natural and mud.barge == 0
}

test "restoring fills a hollow only with what the barge has" {
  var mud = flat()
  mud.dredge(0, 900)
  mud.dump(5, 700)
  mud.restore(first_cells(2))
  expect (mud.heights[0], mud.heights[5], mud.barge) == (-700, 700, 0)
}

// The first 3,000 cells are pits, and the next 3,000 are heaps. That's three barges of mud.
fn much_moved() -> Mud {
  var mud = flat()
  for cell in 0..3000 {
    mud.dredge(cell, 300_000)
    mud.dump(3000 + cell, 300_000)
  }

  mud
}

test "restoring lowers heaps only until the barge is full" {
  var mud = much_moved()
  mud.restore(Set.of(List<Cell>.filled_by(3000, k => 3000 + k)))
  expect (mud.barge, mud.moved_liters()) == (barge_liters, 2 * barge_liters)
}

test "heaps fill the hollows that are restored with them, however many barges that takes" {
  var mud = much_moved()
  mud.restore(first_cells(6000))
  expect mud == flat()
}
