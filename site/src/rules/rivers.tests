import ./grid

test "each river runs unbroken from the sea to its head, between dry banks" {
  heights = each(River.all).chart().heights()
  var reached = Set.of([grid.cell_at(0, 72)]), frontier: List<Int> = [grid.cell_at(0, 72)]
  while frontier.pop() is some(cell) {
    if cell % grid.columns == grid.columns - 1 { continue }
    for next in [cell + 1, cell - grid.columns, cell + grid.columns] {
      if (heights.get(next) else 0) < 0 and reached.add(next) { frontier.push(next) }
    }
  }

  expect reached.any(cell => cell % grid.columns == grid.columns - 1)
  for column in 80..grid.columns {
    expect grid.to_meters(heights[grid.cell_at(column, 0)]) > 2
    expect grid.to_meters(heights[grid.cell_at(column, grid.rows - 1)]) > 2
  }
}

test "the Sabrina has its island and its pool" {
  heights = River.sabrina.chart().heights()
  expect grid.to_meters(heights[grid.cell_under(vec2(1055.0, 812.0))]) > 2
  expect grid.to_meters(heights[grid.cell_under(vec2(1800.0, 560.0))]).to_fixed(1) == "-1.6"
}
