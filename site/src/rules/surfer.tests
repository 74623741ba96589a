const pond = Estuary(List.filled(grid.cell_count, -100_000))

fn after_step(from: Place, velocity: Vec2<F64>) -> Place {
  var paddler = Surfer(from)
  paddler.step(pond, velocity)
  paddler.place
}

test "a surfer goes up to five meters in a step, and never off the map" {
  here = vec2(100.0, 2.0)
  expect after_step(here, vec2(7.5, 10.0)) == vec2(103.0, 6.0)
  expect after_step(here, vec2(7.5, 10.1)) == here
  expect after_step(here, vec2(0.0, -5.1)) == here
  expect after_step(here, vec2((-1.0).sqrt(), 0.0)) == here
}
