// Whole tides, played through the session and read back as the page would give them.
import vectors { vec2 }
import ../rules/grid
import ../rules/logbook { Entry }
import ../session { Command, Settings }

// In this window, a pixel is two meters.
fn start(river: River) -> Session {
  var playing = Session(river)
  playing.resize(1600, 720)
  playing
}

// The camera stays on the whole map, so that a pixel is always the same place.
const usual = Settings { follows: false }

fn send(edit playing: Session, commands: [Command]) {
  for command in commands { playing.obey(command, usual) }
}

fn read_out(playing: Session) -> Readout { Readout.of(playing, :dredge, none) }

fn finish_tide(edit playing: Session) {
  expect playing.game.estuary.phase is not :low_water
  while playing.game.estuary.phase is not :low_water { _ = playing.advance(0.25, usual) }
}

fn run_tide(edit playing: Session) {
  send(edit playing, [:let_sea_in])
  finish_tide(edit playing)
}

fn lengths(playing: Session) -> List<Int> { read_out(playing).rides.map(ride => ride.meters) }

fn endings(playing: Session) -> List<Str> {
  read_out(playing).rides.map(ride => ride.ending?.title else "")
}

// A straight stroke, between places in meters.
fn swipe(edit playing: Session, tool: Tool, from: (F64, F64), to: (F64, F64), reach: F64 = 45) {
  (press, lift) = (vec2(from.0, from.1) / 2.0, vec2(to.0, to.1) / 2.0)
  for command in [Command.point(press), :press(tool), :point(lift), :lift] {
    playing.obey(command, Settings { ..usual, reach })
  }
}

// The mud comes from the fields along the southern edge, and what's left over goes to the north.
fn dam(edit playing: Session, x: F64, north: F64, south: F64) {
  swipe(edit playing, :dredge, (1200, 1380), (3100, 1380))
  for _ in 0..2 { swipe(edit playing, :dump, (x, north), (x, south)) }
  for y in [60.0, 140.0, 220.0] { swipe(edit playing, :dump, (1200, y), (3100, y)) }
  expect read_out(playing).barge_liters == 0
}

test "the untouched Braids give the same tide when hurried, when paused, and after a visit" {
  set_time_limit(10m)
  var playing = start(:braids)
  send(edit playing, [:let_sea_in, :toggle_hurry])
  finish_tide(edit playing)

  send(edit playing, [:let_sea_in])
  _ = playing.advance(20.01, usual)
  send(edit playing, [:toggle_pause])
  _ = playing.advance(7, usual)
  send(edit playing, [:toggle_pause])
  finish_tide(edit playing)

  send(edit playing, [:visit(:serpent)])
  _ = playing.advance(1, usual)
  send(edit playing, [:visit(:braids)])
  run_tide(edit playing)

  entries = playing.game.entries
  expect entries.all(
    entry => entry.tracks == entries[0].tracks and entry.endings == entries[0].endings
  )
  expect lengths(playing) == [1646, 1455, 1356, 1428, 1496, 1605]
  expect read_out(playing).logbook.map(line => (line.total, line.is_record, line.same_ground_as))
    == [(8986, true, none), (8986, false, 1), (8986, false, 1)]
}

test "the rides panel gives each ending from the fall on, and later digging changes none" {
  set_time_limit(5m)
  var playing = start(:sabrina), counts_seen = Set<Int>()
  expect endings(playing) == List.filled(6, "")
  send(edit playing, [:let_sea_in])
  while playing.game.estuary.phase is not :low_water {
    fallen = playing.game.crew.surfers.map(rider => rider.stance is :fallen(_))
    expect endings(playing) == fallen.map(is_down => if is_down { "Hit the bank" } else { "" })
    counts_seen.add(fallen.count(is_down => is_down))
    _ = playing.advance(0.25, usual)
  }

  expect counts_seen.size > 2
  for y in [500.0, 570.0, 640.0] { swipe(edit playing, :dredge, (1950, y), (2250, y)) }
  expect endings(playing) == List.filled(6, "Hit the bank")
}

test "a surfer who never gets up has no ending until the tide is logged" {
  set_time_limit(5m)
  var playing = start(:sabrina)
  dam(edit playing, 700, 350, 1200)
  send(edit playing, [:let_sea_in])
  while playing.game.estuary.phase is not :low_water {
    expect endings(playing) == List.filled(6, "")
    _ = playing.advance(0.25, usual)
  }

  expect lengths(playing) == List.filled(6, 0) and endings(playing) == List.filled(6, "No ride")
}

fn picked(playing: Session, tide_number: Int) -> Picked {
  Readout.of(playing, :dredge, tide_number).picked else panic("there's no such tide")
}

fn is_same_tide(one: Entry, other: Entry) -> Bool {
  one.tracks == other.tracks and one.endings == other.endings
}

// The newest tide ran into a dam, which is still there.
fn expect_first_tide_is_shown(edit playing: Session) {
  (before, dammed) = (read_out(playing), copy playing.game.estuary.mud)
  heading = "Showing tide 1: 7,348 m in all, 0 finished."
  send(edit playing, [:show(1)])
  shown = read_out(playing)
  expect shown.status == heading and Readout.of(playing, :dump, none).status == heading
  expect shown.rides[0].meters == 1173 and playing.game.estuary.mud == dammed
  expect shown.rides.map(ride => ride.compared_end) == before.rides.map(ride => some(ride.end))

  // The sea can't come in past a loaded barge, so asking for it ends nothing.
  swipe(edit playing, :dredge, (1300, 1000), (1400, 1000))
  send(edit playing, [:let_sea_in])
  expect read_out(playing).status.starts_with("That mud has to go somewhere.")
  expect playing.shown_tide == 1 and read_out(playing).rides == shown.rides
  send(edit playing, [:undo])
  expect read_out(playing) == shown
  send(edit playing, [:use_ground(1)])
  expect read_out(playing).status == heading
  send(edit playing, [:undo, :show_all])
  expect read_out(playing) == before

  send(edit playing, [:show(1), :visit(:serpent), :show(1), :use_ground(1)])
  elsewhere = Readout.of(playing, :dredge, 1)
  expect elsewhere == read_out(start(:serpent)) and elsewhere.logbook.is_empty()
  send(edit playing, [:visit(:sabrina)])
  expect read_out(playing) == before

  send(edit playing, [:show(1), :let_sea_in])
  expect playing.shown_tide is none
}

test "a spoiled river is given back, each tide's ground gives it again, and an old one is shown" {
  set_time_limit(20m)
  var playing = start(:sabrina)
  untouched = copy playing.game.estuary.mud
  run_tide(edit playing)
  dam(edit playing, 1400, 500, 820)
  dammed = copy playing.game.estuary.mud
  for _ in 0..5 { run_tide(edit playing) }
  swipe(edit playing, :dredge, (1300, 1000), (1600, 1000))
  (pitted, six_tides) = (copy playing.game.estuary.mud, copy playing.game.entries)
  expect pitted.barge > 0 and picked(playing, 6).can_use

  send(edit playing, [:use_ground(1)])
  shown = read_out(playing)
  expect playing.game.estuary.mud == untouched
  expect (shown.barge_liters, shown.tide_number, shown.phase) == (0, 7, :low_water)
  send(edit playing, [:undo])
  expect playing.game.estuary.mud == pitted
  send(edit playing, [:use_ground(1)])
  run_tide(edit playing)
  expect is_same_tide(playing.game.entries[6], six_tides[0])
  expect read_out(playing).logbook[6].total == 7348
  expect read_out(playing).logbook.map(line => line.same_ground_as) == [none, none, 2, 2, 2, 2, 1]

  expect [1, 7, 2].map(number => picked(playing, number).can_use) == [false, false, true]
  send(edit playing, [:use_ground(2), :let_sea_in])
  _ = playing.advance(1, usual)
  first = picked(playing, 1)
  expect first.rides.map(ride => ride.meters) == [1173, 1215, 1253, 1266, 1257, 1184]
  expect not first.can_use and not first.can_show
  send(edit playing, [:use_ground(1), :show(1)])
  expect not read_out(playing).is_showing
  finish_tide(edit playing)
  expect playing.game.estuary.mud == dammed and is_same_tide(playing.game.entries[7], six_tides[1])
  expect playing.game.entries[..6] == six_tides and not is_same_tide(six_tides[0], six_tides[1])
  expect_first_tide_is_shown(edit playing)
}

test "mud that has all been put back is the same ground as before" {
  set_time_limit(10m)
  var playing = start(:sabrina)
  run_tide(edit playing)
  swipe(edit playing, :dredge, (1300, 1000), (1600, 1000))
  swipe(edit playing, :dump, (2000, 200), (2900, 200))
  expect read_out(playing).barge_liters == 0 and picked(playing, 1).can_use
  send(edit playing, [:put_all_back])
  expect not picked(playing, 1).can_use

  run_tide(edit playing)
  line = read_out(playing).logbook[1]
  expect (line.total, line.same_ground_as) == (7348, 1)
}

// The dam moves the lineup, since it covers half of the river there.
test "using a tide's ground ends a stroke, and lines the surfers up again" {
  set_time_limit(10m)
  var playing = start(:sabrina)
  lineup = copy playing.game.crew
  run_tide(edit playing)
  dam(edit playing, 850, 500, 780)
  send(edit playing, [:point(vec2(700.0, 500.0)), :press(:dredge)])
  _ = playing.advance(0.1, usual)
  mid_stroke = copy playing.game.estuary.mud
  expect playing.game.crew != lineup and mid_stroke.barge > 0

  send(edit playing, [:use_ground(1)])
  _ = playing.advance(0.1, usual)
  expect playing.game.crew == lineup and playing.game.estuary.mud.barge == 0
  send(edit playing, [:lift, :undo])
  expect playing.game.estuary.mud == mid_stroke
}

// ## Restore

fn ground(playing: Session) -> mud.Mud { playing.game.estuary.mud }

// The tool rests in one place for this long.
fn hold(edit playing: Session, tool: Tool, at: (F64, F64), reach: F64, seconds: F64) {
  send(edit playing, [:point(vec2(at.0, at.1) / 2.0), :press(tool)])
  settings = Settings { ..usual, reach }
  _ = playing.advance(seconds, settings)
  playing.obey(:lift, settings)
}

fn tap_restore(edit playing: Session, at: (F64, F64)) {
  swipe(edit playing, :restore, at, at, reach: 110)
}

test "a tap of Restore takes out a pit, or a shoal where the sea is too deep to dredge" {
  set_time_limit(10m)
  var playing = start(:sabrina)
  untouched = ground(playing)
  field = (1400.0, 1050.0)
  sea = (5.0, 720.0)
  run_tide(edit playing)
  hold(edit playing, :dredge, field, 25, 0.5)
  expect picked(playing, 1).can_use
  tap_restore(edit playing, field)
  expect ground(playing) == untouched and not picked(playing, 1).can_use
  run_tide(edit playing)

  hold(edit playing, :dredge, field, 25, 0.5)
  hold(edit playing, :dump, sea, 25, 1)
  shoaled = ground(playing)
  shoal = List
    .filled_by(grid.cell_count, cell => cell)
    .filter(cell => shoaled.heights[cell] > untouched.heights[cell])
  expect shoaled.barge == 0 and shoal.any(cell => untouched.heights[cell] < -300_000)
  for at in [sea, field] { tap_restore(edit playing, at) }
  run_tide(edit playing)
  expect read_out(playing).logbook.map(line => (line.total, line.same_ground_as))
    == [(7348, none), (7348, 1), (7348, 1)]
}

test "Restore takes out a dam and its trench and leaves older work, and Undo brings each back" {
  set_time_limit(20m)
  var playing = start(:sabrina)
  run_tide(edit playing)
  hold(edit playing, :dredge, (2000, 150), 45, 0.5)
  hold(edit playing, :dump, (2600, 150), 110, 1)
  northern = ground(playing)
  run_tide(edit playing)
  swipe(edit playing, :dredge, (1300, 1150), (1550, 1150))
  for _ in 0..2 { swipe(edit playing, :dump, (1400, 500), (1400, 820)) }
  dammed = ground(playing)
  run_tide(edit playing)
  three_tides = copy playing.game.entries

  swipe(edit playing, :restore, (1400, 500), (1400, 820), reach: 60)
  trenched = ground(playing)
  swipe(edit playing, :restore, (1300, 1150), (1550, 1150), reach: 60)
  expect ground(playing) == northern and northern.moved_liters() > 0
  run_tide(edit playing)
  fourth = playing.game.entries[3]
  expect is_same_tide(fourth, three_tides[1]) and not is_same_tide(fourth, three_tides[2])
  expect read_out(playing).logbook.map(line => line.same_ground_as) == [none, none, none, 2]

  send(edit playing, [:undo])
  expect ground(playing) == trenched and trenched.barge > 0 and picked(playing, 3).can_use
  send(edit playing, [:undo])
  expect ground(playing) == dammed and not picked(playing, 3).can_use
  expect playing.game.entries[..3] == three_tides
}

test "the heading says when Restore has no mud to fill with, until the next change or tide" {
  set_time_limit(5m)
  var playing = start(:sabrina)
  pit = (2000.0, 150.0)
  hold(edit playing, :dredge, pit, 45, 0.5)
  hold(edit playing, :dump, (2600, 150), 100, 1)
  advice = read_out(playing).status
  tap_restore(edit playing, pit)
  expect read_out(playing).status
    == "The barge is empty. To fill that, restore a heap or dredge first."

  tap_restore(edit playing, (1400, 1050))
  expect read_out(playing).status == advice

  tap_restore(edit playing, pit)
  send(edit playing, [:put_all_back])
  expect read_out(playing).status == advice

  send(edit playing, [:undo])
  tap_restore(edit playing, pit)
  run_tide(edit playing)
  expect read_out(playing).status.ends_with(River.sabrina.advice)
}
