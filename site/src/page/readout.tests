// Whole tides, played through the session and read back as the page would give them.
import ../session { Command, Settings }

// In this window, a pixel is two meters.
fn start(river: River) -> Session {
  var playing = Session(river)
  playing.resize(1600, 720)
  playing
}

// The camera stays on the whole map, so that a pixel is always the same place.
const usual = Settings { follows: false }

fn send(edit playing: Session, commands: [Command]) {
  for command in commands { playing.obey(command, usual) }
}

fn read_out(playing: Session) -> Readout { Readout.of(playing, :dredge) }

fn finish_tide(edit playing: Session) {
  expect playing.game.estuary.phase is not :low_water
  while playing.game.estuary.phase is not :low_water { _ = playing.advance(0.25, usual) }
}

fn run_tide(edit playing: Session) {
  send(edit playing, [:let_sea_in])
  finish_tide(edit playing)
}

fn lengths(playing: Session) -> List<Int> { read_out(playing).rides.map(ride => ride.meters) }

test "the untouched Braids give the same tide when hurried, when paused, and after a visit" {
  set_time_limit(10m)
  var playing = start(:braids)
  send(edit playing, [:let_sea_in, :toggle_hurry])
  finish_tide(edit playing)

  send(edit playing, [:let_sea_in])
  _ = playing.advance(20.01, usual)
  send(edit playing, [:toggle_pause])
  _ = playing.advance(7, usual)
  send(edit playing, [:toggle_pause])
  finish_tide(edit playing)

  send(edit playing, [:visit(:serpent)])
  _ = playing.advance(1, usual)
  send(edit playing, [:visit(:braids)])
  run_tide(edit playing)

  entries = playing.game.entries
  expect entries.all(entry => entry.tracks == entries[0].tracks and entry.endings == entries[0].endings)
  expect lengths(playing) == [1646, 1455, 1356, 1428, 1496, 1605]
  expect read_out(playing).logbook.map(line => (line.total, line.is_record))
    == [(8986, true), (8986, false), (8986, false)]
}
