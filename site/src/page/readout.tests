// Whole tides, played through the session and read back as the page would give them.
import vectors { vec2 }
import ../session { Command, Settings }

// In this window, a pixel is two meters.
fn start(river: River) -> Session {
  var playing = Session(river)
  playing.resize(1600, 720)
  playing
}

// The camera stays on the whole map, so that a pixel is always the same place.
const usual = Settings { follows: false }

fn send(edit playing: Session, commands: [Command]) {
  for command in commands { playing.obey(command, usual) }
}

fn read_out(playing: Session) -> Readout { Readout.of(playing, :dredge, none) }

fn finish_tide(edit playing: Session) {
  expect playing.game.estuary.phase is not :low_water
  while playing.game.estuary.phase is not :low_water { _ = playing.advance(0.25, usual) }
}

fn run_tide(edit playing: Session) {
  send(edit playing, [:let_sea_in])
  finish_tide(edit playing)
}

fn lengths(playing: Session) -> List<Int> { read_out(playing).rides.map(ride => ride.meters) }

fn endings(playing: Session) -> List<Str> {
  read_out(playing).rides.map(ride => ride.ending?.title else "")
}

// A straight stroke, between places in meters.
fn swipe(edit playing: Session, tool: Tool, from: (F64, F64), to: (F64, F64)) {
  (press, lift) = (vec2(from.0, from.1) / 2.0, vec2(to.0, to.1) / 2.0)
  send(edit playing, [:point(press), :press(tool), :point(lift), :lift])
}

// The mud comes from the fields along the southern edge, and what's left over goes to the north.
fn dam(edit playing: Session, x: F64, north: F64, south: F64) {
  swipe(edit playing, :dredge, (1200, 1380), (3100, 1380))
  for _ in 0..2 { swipe(edit playing, :dump, (x, north), (x, south)) }
  for y in [60.0, 140.0, 220.0] { swipe(edit playing, :dump, (1200, y), (3100, y)) }
  expect read_out(playing).barge_liters == 0
}

test "the untouched Braids give the same tide when hurried, when paused, and after a visit" {
  set_time_limit(10m)
  var playing = start(:braids)
  send(edit playing, [:let_sea_in, :toggle_hurry])
  finish_tide(edit playing)

  send(edit playing, [:let_sea_in])
  _ = playing.advance(20.01, usual)
  send(edit playing, [:toggle_pause])
  _ = playing.advance(7, usual)
  send(edit playing, [:toggle_pause])
  finish_tide(edit playing)

  send(edit playing, [:visit(:serpent)])
  _ = playing.advance(1, usual)
  send(edit playing, [:visit(:braids)])
  run_tide(edit playing)

  entries = playing.game.entries
  expect entries.all(
    entry => entry.tracks == entries[0].tracks and entry.endings == entries[0].endings
  )
  expect lengths(playing) == [1646, 1455, 1356, 1428, 1496, 1605]
  expect read_out(playing).logbook.map(line => (line.total, line.is_record, line.same_ground_as))
    == [(8986, true, none), (8986, false, 1), (8986, false, 1)]
}

test "the rides panel gives each ending from the fall on, and later digging changes none" {
  set_time_limit(5m)
  var playing = start(:sabrina), counts_seen = Set<Int>()
  expect endings(playing) == List.filled(6, "")
  send(edit playing, [:let_sea_in])
  while playing.game.estuary.phase is not :low_water {
    fallen = playing.game.crew.surfers.map(rider => rider.stance is :fallen(_))
    expect endings(playing) == fallen.map(is_down => if is_down { "Hit the bank" } else { "" })
    counts_seen.add(fallen.count(is_down => is_down))
    _ = playing.advance(0.25, usual)
  }

  expect counts_seen.size > 2
  for y in [500.0, 570.0, 640.0] { swipe(edit playing, :dredge, (1950, y), (2250, y)) }
  expect endings(playing) == List.filled(6, "Hit the bank")
}

test "a surfer who never gets up has no ending until the tide is logged" {
  set_time_limit(5m)
  var playing = start(:sabrina)
  dam(edit playing, 700, 350, 1200)
  send(edit playing, [:let_sea_in])
  while playing.game.estuary.phase is not :low_water {
    expect endings(playing) == List.filled(6, "")
    _ = playing.advance(0.25, usual)
  }

  expect lengths(playing) == List.filled(6, 0) and endings(playing) == List.filled(6, "No ride")
}
