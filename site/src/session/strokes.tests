import vectors { vec2 }
import ../player { Player, point_at }

const field = vec2(2000.0, 200.0)

test "a swipe that's over within a frame digs all along its path, and then stops" {
  var player = Player()
  player.swipe(:dredge, field, vec2(2400, 200))
  expect player.change_at(2200, 200) < -3.5 and player.change_at(2200, 300) == 0
  load = player.ground().barge
  player.watch(1)
  expect player.ground().barge == load
}

test "letting the sea in ends a stroke, so that the pointer can pan" {
  var player = Player()
  player.send([point_at(vec2(1600, 200)), :press(:dump), :let_sea_in])
  player.send([:move_map(Motion { x: 800, y: 100, scale: 2 })])
  expect player.session.camera.meters_per_pixel() == 1
}

test "a pinch zooms about the fingers, and digs nothing" {
  var player = Player()
  player.send([:point(vec2(1000, 200)), :press(:dredge)])
  player.watch(1)
  player.send([:pinch, :move_map(Motion { x: 1000, y: 200, scale: 2, pointer_count: 2 })])
  player.watch(1)
  expect player.ground().barge == 0
  expect player.session.camera.meters_per_pixel() == 1
  expect player.session.aim() == vec2(2000.0, 400.0)
}

test "a pinch digs nothing though its first finger slips" {
  var player = Player()
  player.send([:point(vec2(1000, 100)), :press(:dredge)])
  player.frame()
  player.send([:point(vec2(1019, 100))])
  player.frame()
  player.send([:pinch])
  expect player.is_untouched()
}

test "a pinch keeps a line that was drawn since the last frame" {
  var player = Player()
  player.send([point_at(field), :press(:dredge), point_at(vec2(2160, 200)), :pinch])
  expect player.change_at(2160, 200) < -3.5 and player.session.can_undo()
}
