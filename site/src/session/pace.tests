import vectors { vec2 }
import ../player { Player }

test "the sea lets itself in for someone who's watching, and waits for someone who's playing" {
  var watcher = Player(), player = Player()
  watcher.send([:point(vec2(5, 5))])
  player.tap(:dump, vec2(10, 10))
  watcher.watch(7)
  player.watch(7)
  expect watcher.session.game.estuary.phase is :flood
  expect player.session.game.estuary.phase is :low_water
}

test "a tide can be paused and hurried" {
  var player = Player()
  player.send([:let_sea_in])
  expect player.frame(seconds: 1) == 12
  player.send([:toggle_pause])
  expect player.frame(seconds: 1) == 0
  player.send([:toggle_pause, :toggle_hurry])
  expect player.frame(seconds: 1) == 48
  expect player.session.game.estuary.seconds.round() == 60
}

test "the untouched Braids give the same tide when hurried, when paused, and after a visit" {
  set_time_limit(10m)
  var player = Player(river: :braids)
  player.send([:let_sea_in, :toggle_hurry])
  player.finish_tide()

  player.send([:let_sea_in])
  player.frame(seconds: 20.01)
  player.send([:toggle_pause])
  player.frame(seconds: 7)
  player.send([:toggle_pause])
  player.finish_tide()

  player.send([:visit(:serpent)])
  player.frame(seconds: 1)
  player.send([:visit(:braids)])
  player.run_tide()

  shown = player.readout()
  expect player.are_same_tides(2, 1) and player.are_same_tides(3, 1)
  expect shown.rides.map(ride => ride.meters) == [1646, 1455, 1356, 1428, 1496, 1605]
  expect shown.logbook.map(line => (line.total, line.is_record, line.same_ground_as))
    == [(8986, true, none), (8986, false, 1), (8986, false, 1)]
}
