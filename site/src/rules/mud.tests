fn flat() -> Mud { Mud(List.filled(cell_count, 0)) }

test "only mud that was dredged can be dumped" {
  var mud = flat()
  mud.dump(1, 900)
  expect mud.heights[1] == 0

  mud.dredge(0, 400)
  mud.dump(1, 900)
  expect (mud.heights[0], mud.heights[1], mud.barge) == (-400, 400, 0)
  expect mud.moved_liters() == 400
}

test "dredging stops at the dredger's reach, and when the barge is full" {
  var mud = flat()
  for cell in 0..1001 { mud.dredge(cell, barge_liters) }
  expect (mud.heights[999], mud.heights[1000], mud.barge) == (deepest_cut, 0, barge_liters)

  mud.dump(2000, barge_liters)
  expect mud.heights[2000] == highest_bank
}
