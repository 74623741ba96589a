test "a cell gives no more water than it has" {
  var water = Water()
  water.trade_with_sea(7, 500)
  expect water.pour(7, 8, 200) == 200
  expect water.pour(7, 8, 900) == 300
  expect (water.depths[7], water.depths[8]) == (0, 500)
  expect water.offshore == total_liters - 500
}

test "the sea takes back only what's there" {
  var water = Water()
  water.trade_with_sea(7, 500)
  water.trade_with_sea(7, -900)
  expect water.depths[7] == 0 and water.offshore == total_liters
}
