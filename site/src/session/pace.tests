import vectors { vec2 }
import ../player { Player }

test "the sea lets itself in for someone who's watching, and waits for someone who's playing" {
  var watcher = Player(), player = Player()
  watcher.send([:point(vec2(5, 5))])
  player.tap(:dump, vec2(10, 10))
  watcher.watch(7)
  player.watch(7)
  expect watcher.session.game.estuary.phase is :flood
  expect player.session.game.estuary.phase is :low_water
}

test "a tide can be paused and hurried" {
  var player = Player()
  player.send([:let_sea_in])
  expect player.frame(seconds: 1) == 12
  player.send([:toggle_pause])
  expect player.frame(seconds: 1) == 0
  player.send([:toggle_pause, :toggle_hurry])
  expect player.frame(seconds: 1) == 48
  expect player.session.game.estuary.seconds.round() == 60
}
