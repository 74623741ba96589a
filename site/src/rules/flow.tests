import ./tank { Tank, behind_dam }

test "still water stays still over a bumpy floor with islands" {
  var still = Tank(200, place => (place.x / 30).sin() + (place.y / 17).cos(), _ => 0.5)
  before = copy still.water
  still.run(8)
  expect still.water == before
}

// Stoker's exact answer for these depths is a bore 0.454 m high that travels at 4.18 m/s, with the
// water behind it moving at 1.31 m/s. Only a scheme that conserves momentum gets those.
test "a broken dam makes the bore that theory predicts" {
  var dam = Tank(20, _ => -1.0, behind_dam)
  dam.run(100)
  expect (dam.level(800, 5) - 0.454).abs() < 0.02
  expect (dam.flow.current(grid.cell_under(vec2(800.0, 5.0))).x - 1.31).abs() < 0.15
  expect dam.level(995, 5) > 0.3 and dam.level(1045, 5) < 0.05
}

test "a wave that runs south is the same as one that runs east" {
  var square = Tank(
    400,
    place => if place.x < 400 { -1.0 } else { 9.0 },
    place => if place.length() < 150 { 1.0 } else { 0.0 },
  )
  square.run(30)
  expect square.level(255, 5) > 0.15
  for k in 0..40 {
    along = F64(k) * 10 + 5
    expect (square.level(along, 45) - square.level(45, along)).abs() < 0.01
  }
}

test "a wall reflects a bore, which doubles its height" {
  var walled = Tank(20, place => if place.x < 800 { -1.0 } else { 9.0 }, behind_dam)
  walled.run(72)
  expect (walled.level(785, 5) - 0.98).abs() < 0.06
  expect (walled.level(645, 5) - 0.454).abs() < 0.05
}

test "a bore bends around an island, and reaches its lee late" {
  var split = Tank(
    300,
    place => if (place - vec2(720.0, 150.0)).length() < 70 { 9.0 } else { -1.0 },
    behind_dam,
  )
  split.run(50)
  expect split.level(795, 15) > 0.3 and split.level(795, 155) < 0.1
  split.run(20)
  expect split.level(795, 155) > 0.3
}

test "water runs out over dry ground, and all of it is still there" {
  var beach = Tank(20, place => if place.x < 600 { -1.0 } else { 0.2 }, behind_dam)
  before = beach.water.depths.sum(depth => Int(depth))
  beach.run(40)
  expect beach.level(665, 5) > 0.3
  expect beach.water.depths.sum(depth => Int(depth)) == before
}
