import vectors { vec2 }
import ../player { Player }

test "in a tall window the sea is at the bottom, and the tool still works under the pointer" {
  var player = Player()
  player.session.resize(720, 1600)
  player.send([:point(vec2(100, 300)), :press(:dredge), :lift])
  expect player.change_at(2600, 200) < -0.2
}

test "the map can't be dragged out of sight" {
  var player = Player()
  player.send([:move_map(Motion { x: 0, y: 0, dx: 9000, dy: 9000, scale: 2, pointer_count: 2 })])
  expect player.session.camera.place_under(vec2(0, 0)) == vec2(0.0, 0.0)
}

// ## On a phone

// The panels leave the window free from `top` down to `bottom`.
fn on_phone(top: F64, bottom: F64) -> Player {
  var player = Player()
  player.session.resize(390, 800)
  player.session.fit_between(top, bottom)
  player
}

fn Player.meters_upriver_at(self, y: F64) -> F64 { @session.camera.place_under(vec2(0.0, y)).x }

test "zooming out always brings the finish and the lineup clear of the panels" (
  top: u8,
  below: u8,
  drags: List<(i16, i16, u8)>,
) {
  set_time_limit(5m)
  bottom = 800 - F64(below)
  var player = on_phone(F64(top), bottom)
  for (dx, dy, zoom) in drags {
    scale = F64(zoom) / 32 + 0.5
    player.send([:move_map(Motion { x: 100, y: 300, dx: F64(dx), dy: F64(dy), scale })])
  }

  player.send([:move_map(Motion { x: 300, y: 700, scale: 0.01 })])
  expect player.meters_upriver_at(F64(top)) > 3199 and player.meters_upriver_at(800) < 1
  expect player.meters_upriver_at(bottom - 9) < 840
}

test "a map that the player has moved is fitted again when the phone is turned" {
  var player = on_phone(160, 700)
  player.send([:move_map(Motion { x: 100, y: 300, dy: 50 })])
  player.session.resize(800, 390)
  player.session.fit_between(60, 330)
  expect player.session.camera.place_under(vec2(800, 195)) == vec2(3200.0, 720.0)
  player.session.resize(390, 800)
  player.session.fit_between(160, 700)
  expect player.meters_upriver_at(160) == 3200
}

test "the map makes way for a taller heading only after a stroke, and doesn't bob back" {
  var player = on_phone(160, 700)
  player.send([:point(vec2(100, 300)), :press(:dredge)])
  player.session.fit_between(300, 700)
  expect player.meters_upriver_at(160) == 3200

  player.send([:lift])
  player.session.fit_between(300, 700)
  player.session.fit_between(160, 700)
  expect player.meters_upriver_at(300).round() == 3200
}

test "turning the phone under a resting finger digs no trench" {
  var player = on_phone(160, 700)
  player.send([:point(vec2(100, 300)), :press(:dredge)])
  player.frame()
  dug = player.ground().barge
  player.session.resize(800, 390)
  player.frame()
  player.send([:lift])
  expect player.ground().barge == dug
}

// ## After a chase

// The camera has closed in on the riders, and the player has left for a river at low water.
fn after_chase() -> Player {
  var player = Player()
  player.settings.follows = true
  player.send([:let_sea_in])
  player.watch(20)
  player.send([:visit(:serpent)])
  expect player.session.camera.meters_per_pixel() < 1.5
  player
}

test "a resting tool digs in one place, though the camera was pulling back from a ride" {
  set_time_limit(5m)
  var player = after_chase()
  player.send([:point(vec2(1000, 100)), :press(:dredge)])
  pressed = player.session.aim()
  player.watch(1)
  expect player.session.aim() == pressed

  player.send([:lift])
  player.watch(10)
  expect player.session.camera.meters_per_pixel() > 1.99
}

test "a pinch stops the camera pulling back, though neither finger moves" {
  set_time_limit(5m)
  var player = after_chase()
  player.frame()
  player.send([:pinch])
  held = player.session.camera.meters_per_pixel()
  player.watch(1)
  expect player.session.camera.meters_per_pixel() == held
}
