// Whole tides, played through the session and read back as the page would give them.
import vectors { vec2 }
import ../player { Player }
import ../rules/earthworks

// ## The rides panel

fn Player.endings(self) -> List<Str> { @readout().rides.map(ride => ride.ending?.title else "") }

test "the rides panel gives each ending from the fall on, and later digging changes none" {
  set_time_limit(5m)
  var player = Player(), counts_seen = Set<Int>()
  expect player.endings() == List.filled(6, "")
  player.send([:let_sea_in])
  while not player.is_low_water() {
    fallen = player.session.game.crew.surfers.map(rider => rider.stance is :fallen(_))
    expect player.endings() == fallen.map(is_down => if is_down { "Hit the bank" } else { "" })
    counts_seen.add(fallen.count(is_down => is_down))
    player.frame(seconds: 0.25)
  }

  expect counts_seen.size > 2
  for y in [500.0, 570.0, 640.0] { player.swipe(:dredge, vec2(1950, y), vec2(2250, y)) }
  expect player.endings() == List.filled(6, "Hit the bank")
}

test "a surfer who never gets up has no ending until the tide is logged" {
  set_time_limit(5m)
  var player = Player()
  player.dam(700, 350, 1200)
  player.send([:let_sea_in])
  while not player.is_low_water() {
    expect player.endings() == List.filled(6, "")
    player.frame(seconds: 0.25)
  }

  expect player.readout().rides.map(ride => ride.meters) == List.filled(6, 0)
  expect player.endings() == List.filled(6, "No ride")
}

// ## The heading and the logbook

test "a tide that nobody rode says so, and isn't the record" {
  set_time_limit(5m)
  var player = Player()
  player.dam(700, 350, 1200)
  player.run_tide()
  shown = player.readout()
  expect shown.status
    == "Nobody got a ride. A bore needs a wide mouth, and then a shallow, narrowing river."
  expect shown.logbook.map(line => (line.total, line.longest, line.surfer, line.is_record))
    == [(0, 0, "Nobody", false)]
}

test "the heading says when everyone has ridden the whole river, or how many have" {
  set_time_limit(5m)
  (is_creek_banked, total, heading) = each(
    (true, 13_878, "Everyone rode the whole river! Try another."),
    (false, 13_275, "5 of 6 rode the whole river. Can you get them all there?"),
  )
  var game = Game(:sabrina)
  earthworks.bank_off_pool(edit game)
  if is_creek_banked { earthworks.bank_off_creek(edit game) }

  var player = Player { session: session.resume(game) }
  player.run_tide()
  expect player.readout().status == heading
  expect player.readout().logbook.map(line => line.total) == [total]
}

test "the heading says when Restore has no mud to fill with, until the next change or tide" {
  set_time_limit(5m)
  var player = Player()
  pit = vec2(2000.0, 150.0)
  player.hold(:dredge, pit, 0.5)
  player.hold(:dump, vec2(2600, 150), 1, reach: 100)
  advice = player.readout().status
  player.tap(:restore, pit, reach: 110)
  expect player.readout().status
    == "The barge is empty. To fill that, restore a heap or dredge first."

  player.tap(:restore, vec2(1400, 1050), reach: 110)
  expect player.readout().status == advice

  player.tap(:restore, pit, reach: 110)
  player.send([:put_all_back])
  expect player.readout().status == advice

  player.send([:undo])
  player.tap(:restore, pit, reach: 110)
  player.run_tide()
  expect player.readout().status.ends_with(River.sabrina.advice)
}
