import vectors { vec2 }
import ../player { Player, point_at }

// Tide 1 ran up the untouched Sabrina, and tide 2 into a dam, which is still there.
fn after_two_tides() -> Player {
  var player = Player()
  player.run_tide()
  player.dam(1400, 500, 820)
  player.run_tide()
  expect not player.are_same_tides(1, 2)
  player
}

test "while a tide runs, an old one's rides are listed, but it can't be used or shown" {
  set_time_limit(10m)
  var player = after_two_tides()
  dammed = player.ground()
  player.send([:let_sea_in])
  player.frame(seconds: 1)
  first = player.picked(1)
  expect first.rides.map(ride => ride.meters) == [1173, 1215, 1253, 1266, 1257, 1184]
  expect not first.can_use and not first.can_show

  player.send([:use_ground(1), :show(1)])
  expect not player.readout().is_showing
  player.finish_tide()
  expect player.ground() == dammed and player.are_same_tides(3, 2)
}

// ## Use this ground

test "using a tide's ground gives back a spoiled river, and is one change to undo" {
  set_time_limit(10m)
  var player = after_two_tides()
  player.swipe(:dredge, vec2(1300, 1000), vec2(1600, 1000))
  (pitted, two_tides) = (player.ground(), player.entries())
  expect pitted.barge > 0 and player.picked(2).can_use

  player.send([:use_ground(1)])
  shown = player.readout()
  expect player.ground() == Player().ground() and player.entries() == two_tides
  expect (shown.barge_liters, shown.tide_number, shown.phase) == (0, 3, :low_water)
  player.send([:undo])
  expect player.ground() == pitted
}

test "each tide's ground gives that tide again, however long ago it was" {
  set_time_limit(20m)
  var player = after_two_tides()
  for _ in 0..4 { player.run_tide() }
  (dammed, six_tides) = (player.ground(), player.entries())

  player.send([:use_ground(1)])
  player.run_tide()
  expect player.are_same_tides(7, 1) and player.readout().logbook[6].total == 7348
  expect player.readout().logbook.map(line => line.same_ground_as) == [none, none, 2, 2, 2, 2, 1]
  expect [1, 7, 2].map(number => player.picked(number).can_use) == [false, false, true]

  player.send([:use_ground(2)])
  player.run_tide()
  expect player.ground() == dammed and player.are_same_tides(8, 2)
  expect player.entries()[..6] == six_tides
}

test "mud that has all been put back is the same ground as before" {
  set_time_limit(10m)
  var player = Player()
  player.run_tide()
  player.swipe(:dredge, vec2(1300, 1000), vec2(1600, 1000))
  player.swipe(:dump, vec2(2000, 200), vec2(2900, 200))
  expect player.readout().barge_liters == 0 and player.picked(1).can_use
  player.send([:put_all_back])
  expect not player.picked(1).can_use

  player.run_tide()
  line = player.readout().logbook[1]
  expect (line.total, line.same_ground_as) == (7348, 1)
}

// The dam moves the lineup, since it covers half of the river there.
test "using a tide's ground ends a stroke, and lines the surfers up again" {
  set_time_limit(10m)
  var player = Player()
  lineup = copy player.session.game.crew
  player.run_tide()
  player.dam(850, 500, 780)
  player.send([point_at(vec2(1400, 1000)), :press(:dredge)])
  player.frame(seconds: 0.1)
  mid_stroke = player.ground()
  expect player.session.game.crew != lineup and mid_stroke.barge > 0

  player.send([:use_ground(1)])
  player.frame(seconds: 0.1)
  expect player.session.game.crew == lineup and player.ground().barge == 0
  player.send([:lift, :undo])
  expect player.ground() == mid_stroke
}

// ## Show on map

test "an old tide is shown through digging and Undo, until all are asked for" {
  set_time_limit(10m)
  var player = after_two_tides()
  (before, dammed) = (player.readout(), player.ground())
  heading = "Showing tide 1: 7,348 m in all, 0 finished."
  player.send([:show(1)])
  shown = player.readout()
  expect shown.status == heading and player.readout(tool: :dump).status == heading
  expect shown.rides[0].meters == 1173 and player.ground() == dammed
  expect shown.rides.map(ride => ride.compared_end) == before.rides.map(ride => some(ride.end))

  // The sea can't come in past a loaded barge, so asking for it ends nothing.
  player.swipe(:dredge, vec2(1300, 1000), vec2(1400, 1000))
  player.send([:let_sea_in])
  expect player.readout().status.starts_with("That mud has to go somewhere.")
  expect player.session.shown_tide == 1 and player.readout().rides == shown.rides
  player.send([:undo])
  expect player.readout() == shown
  player.send([:use_ground(1)])
  expect player.readout().status == heading
  player.send([:undo, :show_all])
  expect player.readout() == before
}

test "a visit or a new tide ends the showing, and another river has none of this one's tides" {
  set_time_limit(10m)
  var player = after_two_tides()
  before = player.readout()
  player.send([:show(1), :visit(:serpent), :show(1), :use_ground(1)])
  elsewhere = player.readout(picked: 1)
  expect elsewhere == Player(river: :serpent).readout() and elsewhere.logbook.is_empty()
  player.send([:visit(:sabrina)])
  expect player.readout() == before

  player.send([:show(1), :let_sea_in])
  expect player.session.shown_tide is none
}
