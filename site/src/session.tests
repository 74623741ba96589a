import vectors { vec2 }
import ./rules/grid

const usual = Settings {}

// In this window, a pixel is two meters.
fn start() -> Session {
  var session = Session(:sabrina)
  session.resize(1600, 720)
  session
}

fn Session.play(edit self, seconds: Int, settings: Settings = usual) {
  for _ in 0..seconds * 10 { _ = @advance(0.1, settings) }
}

fn Session.change_at(self, x: F64, y: F64) -> F64 {
  cell = grid.cell_under(vec2(x, y))
  grid.to_meters(@game.estuary.mud.heights[cell] - @game.estuary.mud.natural[cell])
}

fn Session.swipe(edit self, tool: Tool, from: Vec2<F64>, to: Vec2<F64>) {
  for command in [Command.point(from), :press(tool), :point(to), :lift] { @obey(command, usual) }
}

test "a swipe that's over within a frame digs all along its path, and then stops" {
  var session = start()
  session.swipe(:dredge, vec2(1000.0, 100.0), vec2(1200.0, 100.0))
  dug = session.change_at(2200, 200)
  expect dug < -3.5 and session.change_at(2200, 300) == 0
  load = session.game.estuary.mud.barge
  session.play(1)
  expect session.game.estuary.mud.barge == load
}

test "in a tall window the sea is at the bottom, and the tool still works under the pointer" {
  var session = start()
  session.resize(720, 1600)
  session.swipe(:dredge, vec2(100.0, 300.0), vec2(100.0, 300.0))
  expect session.change_at(2600, 200) < -0.2
}

test "the sea lets itself in for someone who's watching, and waits for someone who's playing" {
  var watched = start(), played = start()
  watched.obey(:point(vec2(5.0, 5.0)), usual)
  played.swipe(:dump, vec2(5.0, 5.0), vec2(5.0, 5.0))
  watched.play(7)
  played.play(7)
  expect watched.game.estuary.phase is :flood and played.game.estuary.phase is :low_water
}

test "a tide can be paused and hurried" {
  var session = start()
  session.obey(:let_sea_in, usual)
  expect session.advance(1, usual) == 12
  session.obey(:toggle_pause, usual)
  expect session.advance(1, usual) == 0
  for command in [Command.toggle_pause, :toggle_hurry] { session.obey(command, usual) }
  expect session.advance(1, usual) == 48
  expect session.game.estuary.seconds.round() == 60
}

test "undo takes back one stroke at a time, barge and all, and can take back putting it all back" {
  var session = start()
  session.swipe(:dredge, vec2(1000.0, 100.0), vec2(1100.0, 100.0))
  loaded = copy session.game.estuary.mud
  session.swipe(:dump, vec2(1000.0, 600.0), vec2(1400.0, 600.0))
  session.obey(:put_all_back, usual)
  expect session.game.estuary.mud == start().game.estuary.mud

  session.obey(:undo, usual)
  expect session.game.estuary.mud.moved_liters() > 0
  session.obey(:undo, usual)
  expect session.game.estuary.mud == loaded
  session.obey(:undo, usual)
  expect session.game.estuary.mud.barge == 0 and not session.can_undo()
}

test "a river waits as it was left, and its mud can't be carried to another" {
  var session = start()
  session.swipe(:dredge, vec2(1000.0, 100.0), vec2(1100.0, 100.0))
  loaded = copy session.game.estuary.mud
  session.obey(:visit(:braids), usual)
  session.game.revert_to(loaded)
  expect session.game.river is :braids and session.game.estuary.mud.barge == 0
  session.obey(:visit(:sabrina), usual)
  expect session.game.estuary.mud == loaded
}

test "a pinch zooms about the fingers, and digs nothing" {
  var session = start()
  session.obey(:point(vec2(1000.0, 200.0)), usual)
  session.obey(:press(:dredge), usual)
  session.play(1)
  session.obey(:pinch, usual)
  session.obey(:move_map(Motion { x: 1000, y: 200, scale: 2, pointer_count: 2 }), usual)
  session.play(1)
  expect session.game.estuary.mud.barge == 0
  expect session.camera.meters_per_pixel() == 1 and session.aim() == vec2(2000.0, 400.0)
}

test "a pinch digs nothing though its first finger slips" {
  var session = start()
  for event in [Event.point(:field), :press(:dredge), :frame] { session.hear(event) }
  session.obey(:point(Spot.field.pixel() + vec2(19.0, 0.0)), usual)
  for event in [Event.frame, :pinch] { session.hear(event) }
  expect session.ground() == start().ground() and not session.can_undo()
}

test "a pinch keeps a line that was drawn since the last frame" {
  var session = start()
  end = Spot.field.pixel() + vec2(80.0, 0.0)
  for command in [Command.point(Spot.field.pixel()), :press(:dredge), :point(end), :pinch] {
    session.obey(command, usual)
  }

  expect session.change_at(2160, 200) < -3.5 and session.can_undo()
}

test "the map can't be dragged out of sight" {
  var session = start()
  session.obey(
    :move_map(Motion { x: 0, y: 0, dx: 9000, dy: 9000, scale: 2, pointer_count: 2 }),
    usual,
  )
  expect session.camera.place_under(vec2(0.0, 0.0)) == vec2(0.0, 0.0)
}

test "letting the sea in ends a stroke, so that the pointer can pan" {
  var session = start()
  for command in [Command.point(vec2(800.0, 100.0)), :press(:dump), :let_sea_in] {
    session.obey(command, usual)
  }

  session.obey(:move_map(Motion { x: 800, y: 100, scale: 2 }), usual)
  expect session.camera.meters_per_pixel() == 1
}

// ## Undo, whatever the player does

fn Session.ground(self) -> Mud { @game.estuary.mud }

fn total_liters(mud: Mud) -> Int { mud.barge + mud.heights.sum(height => Int(height)) }

// No tool reaches the map from `outside`.
table Spot | x: F64 | y: F64 {
  field    | 1000.0 | 100.0
  river    | 1450.0 | 320.0
  outside  | 800.0  | -200.0
}

fn Spot.pixel(self) -> Vec2<F64> { vec2(@x, @y) }

type Gesture = tap(Tool, Spot) | pinch(Tool, Spot) | put_all_back | undo | visit(River)

fn Session.make(edit self, gesture: Gesture) {
  match gesture {
    :tap(tool, spot) => @swipe(tool, spot.pixel(), spot.pixel())
    :pinch(tool, spot) => {
      for command in [Command.point(spot.pixel()), :press(tool)] { @obey(command, usual) }
      _ = @advance(0.01, usual)
      for command in [Command.pinch, :lift, :lift] { @obey(command, usual) }
    }
    :put_all_back => @obey(:put_all_back, usual)
    :undo => @obey(:undo, usual)
    :visit(river) => @obey(:visit(river), usual)
  }
}

test "undo retraces the last forty changes to each river's mud, and nothing else" (
  gestures: List<Gesture>,
  is_history_full: Bool,
) {
  set_time_limit(5m)
  var session = start(), by_river = List.filled(River.all.size, List<Mud>())
  opening = List.filled(if is_history_full { 40 } else { 0 }, Gesture.tap(:dredge, :field))
  undoing = List.filled(41, Gesture.undo)
  for gesture in opening + gestures + undoing + [Gesture.visit(:sabrina)] + undoing {
    before = session.ground()
    session.make(gesture)
    edit earlier = by_river[Int(session.game.river)]
    match gesture {
      :visit(river) => expect session.game.river == river
      :pinch(_, _) => expect session.ground() == before
      :undo => {
        wanted = earlier.pop() else before
        expect session.ground() == wanted
      }
      else => if session.ground() != before { earlier.push(before) }
    }

    if earlier.size > 40 { _ = earlier.remove(0) }
    expect session.can_undo() == not earlier.is_empty()
  }
}

test "each river keeps its own changes to undo, with a stroke that a visit cut short" {
  var session = start()
  session.make(:tap(:dredge, :field))
  loaded = session.ground()
  for event in [Event.press(:dredge), :frame, :visit(:serpent)] { session.hear(event) }
  expect not session.can_undo()

  session.make(:tap(:dredge, :field))
  for _ in 0..2 { session.make(:visit(:sabrina)) }
  session.make(:undo)
  expect session.ground() == loaded
  session.make(:undo)
  expect session.ground() == start().ground() and not session.can_undo()

  session.make(:visit(:serpent))
  expect session.can_undo()
}

// These can come in any order, as when a key is pressed in the middle of a stroke.
type Event =
  | point(Spot)
  | press(Tool)
  | lift
  | frame
  | pinch
  | undo
  | put_all_back
  | let_sea_in
  | visit(River)

fn Session.hear(edit self, event: Event) {
  command: Command = match event {
    :point(spot) => :point(spot.pixel())
    :press(tool) => :press(tool)
    :lift => :lift
    :pinch => :pinch
    :undo => :undo
    :put_all_back => :put_all_back
    :let_sea_in => :let_sea_in
    :visit(river) => :visit(river)
    :frame => {
      _ = @advance(0.01, usual)
      return
    }
  }

  @obey(command, usual)
}

fn expect_honest_undo(events: [Event]) {
  var session = start()
  session.hear(:point(:field))
  for event in events { session.hear(event) }

  while session.can_undo() {
    before = session.ground()
    session.hear(:undo)
    expect session.ground() != before and total_liters(session.ground()) == total_liters(before)
  }

  mud = session.ground()
  expect mud.heights == mud.natural or session.game.estuary.phase is :flood
}

test "each undo that's offered changes the mud and loses none, back to the untouched river" (
  events: List<Event>,
) {
  set_time_limit(5m)

  // More events than this could make more changes than undo remembers.
  for batch in events.chunks(40) { expect_honest_undo(batch) }
}

test "undo is right whatever cuts into a stroke" {
  interruption =
    each(Event.undo, :put_all_back, :let_sea_in, :press(:dump), :pinch, :visit(:sabrina))
  expect_honest_undo([:press(:dredge), :frame, interruption, :frame, :lift])
  expect_honest_undo([
    :press(:dredge),
    :lift,
    :press(:restore),
    :frame,
    interruption,
    :frame,
    :lift,
  ])
}

// However the pointer wanders, it's at some time more than a fingertip from where it went down.
test "whatever cuts into a line that's being drawn, only Undo throws the work away" (
  wandering: List<(i8, i8)>,
  furthest: u8,
  interruption: Event,
) {
  set_time_limit(5m)
  var session = start()
  for event in [Event.point(:field), :press(:dredge)] { session.hear(event) }
  offsets = [vec2(21 + F64(furthest), 0.0)] + wandering.map(((x, y)) => vec2(F64(x), F64(y)))
  for offset in offsets {
    session.obey(:point(Spot.field.pixel() + offset), usual)
    session.hear(:frame)
  }

  drawn = session.ground()
  for event in [interruption, :visit(:sabrina)] { session.hear(event) }
  if interruption is :put_all_back { session.hear(:undo) }
  match interruption {
    :undo => expect session.ground() == start().ground()
    :frame | :lift => expect session.ground().barge >= drawn.barge
    else => expect session.ground() == drawn
  }
}

// ## Restore

// A path through these pixels, with a frame after each or with none at all.
fn Session.restore_along(edit self, path: [Vec2<F64>], reach: F64, has_frames: Bool) {
  settings = Settings { reach }
  for command in [Command.point(path[0]), :press(:restore)] { @obey(command, settings) }
  for pixel in path {
    @obey(:point(pixel), settings)
    if has_frames { _ = @advance(0.01, settings) }
  }

  @obey(:lift, settings)
}

fn Session.restored_cells(self, before: Mud) -> List<Cell> {
  mud = @ground()
  changed = List<Cell>
    .filled_by(grid.cell_count, cell => cell)
    .filter(cell => mud.heights[cell] != before.heights[cell])
  expect changed.all(cell => mud.heights[cell] == mud.natural[cell])
  changed
}

// The tap is on the middle of a cell, so four more have their centers right on the ring.
test "a tap of Restore does just the cells whose centers are inside the ring, and does them fully" {
  var session = start()
  session.swipe(:dredge, vec2(950.0, 102.5), vec2(1050.0, 102.5))
  dug = session.ground()
  session.restore_along([vec2(1002.5, 102.5)], 30, false)
  expect session.restored_cells(dug)
    == List<Cell>.filled_by(25, k => grid.cell_at(198 + k % 5, 18 + k / 5))
}

test "a drag of Restore that's over within a frame goes round its corner" {
  var session = start()
  (first, corner, last) = (vec2(900.0, 50.0), vec2(1200.0, 50.0), vec2(1200.0, 250.0))
  shortcut = (first + last) / 2.0
  for pixel in [corner, shortcut] { session.swipe(:dredge, pixel, pixel) }
  session.restore_along([first, corner, last], 60, false)
  expect session.change_at(2400, 100) == 0 and session.change_at(2100, 300) < 0
}

test "one drag of Restore does a pit and its heap, in either order and at any speed" {
  (pit, heap) = (vec2(900.0, 100.0), vec2(1300.0, 100.0))
  (path, has_frames) = (each([pit, heap], [heap, pit]), each(true, false))
  var session = start()
  session.swipe(:dredge, pit, pit)
  session.swipe(:dump, heap, heap)
  heaped = session.ground()
  expect heaped.barge == 0 and heaped != start().ground()

  session.restore_along(path, 50, has_frames)
  expect session.ground() == start().ground()
  session.hear(:undo)
  expect session.ground() == heaped
}

test "a pit that Restore had no mud for isn't filled by a later stroke elsewhere" {
  (pit, heap) = (vec2(900.0, 100.0), vec2(1300.0, 100.0))
  var session = start()
  session.swipe(:dredge, pit, pit)
  session.swipe(:dump, heap, heap)
  heaped = session.ground()
  session.swipe(:restore, pit, pit)
  expect session.ground() == heaped

  session.swipe(:restore, heap, heap)
  expect session.change_at(2600, 200) == 0 and session.change_at(1800, 200) < 0
}

test "Restore changes nothing on an untouched river, and leaves nothing to undo" {
  var session = start()
  for spot in Spot.all { session.make(:tap(:restore, spot)) }
  session.swipe(:restore, vec2(0.0, 360.0), vec2(1600.0, 100.0))
  expect session.ground() == start().ground() and not session.can_undo()
}

// A pixel in the northeast of the map, where strokes often cross.
data Nearby { x: u8, y: u8 }

fn Nearby.pixel(self) -> Vec2<F64> { vec2(1000 + F64(@x), F64(@y)) }

type Earthworks = List<(Bool, Nearby, Nearby)> where it.size <= 6
type Turns = List<Nearby> where it.size <= 4

// The model's own geometry: the nearest point is an end of the line, or else square to it.
fn gap_to_line(place: Place, from: Place, to: Place) -> F64 {
  (span, offset) = (to - from, place - from)
  if 0 < offset.dot(span) < span.dot(span) {
    return (offset.x * span.y - offset.y * span.x).abs() / span.length()
  }

  min(offset.length(), (place - to).length())
}

// The reach isn't a round number, so that rounding never decides whether a cell is inside.
test "Restore agrees with a plain model, whatever was dug and however it's dragged" (
  works: Earthworks,
  first: Nearby,
  turns: Turns,
  extra_reach: u8,
  has_frames: Bool,
) {
  set_time_limit(5m)
  var session = start()
  for (is_dug, from, to) in works {
    session.swipe(if is_dug { :dredge } else { :dump }, from.pixel(), to.pixel())
  }

  (before, reach) = (session.ground(), 25.0123 + F64(extra_reach) / 3)
  path = ([first, first] + turns).map(turn => turn.pixel())
  session.restore_along(path, reach, has_frames)

  after = session.ground()
  var wanted_load = Int(before.barge), is_all_natural = true
  for cell, was in before.heights {
    (now, natural) = (after.heights[cell], before.natural[cell])
    is_passed = was != natural
      and List
        .filled_by(
          path.size - 1,
          k => gap_to_line(grid.center(cell), path[k] * 2.0, path[k + 1] * 2.0),
        )
        .any(gap => gap < reach)
    expect if is_passed { min(was, natural) <= now <= max(was, natural) } else { now == was }
    if is_passed {
      wanted_load += was - natural
      if now != natural { is_all_natural = false }
    }
  }

  expect after.barge == wanted_load.clamp(0, 300_000_000)
  expect is_all_natural == (after.barge == wanted_load)
}

// ## The map and the panels

fn on_phone(top: F64, bottom: F64) -> Session {
  var session = start()
  session.resize(390, 800)
  session.fit_between(top, bottom)
  session
}

fn Session.meters_upriver_at(self, y: F64) -> F64 { @camera.place_under(vec2(0.0, y)).x }

test "zooming out always brings the finish and the lineup clear of the panels" (
  top: u8,
  below: u8,
  drags: List<(i16, i16, u8)>,
) {
  set_time_limit(5m)
  bottom = 800 - F64(below)
  var session = on_phone(F64(top), bottom)
  for (dx, dy, zoom) in drags {
    session.obey(
      :move_map(Motion { x: 100, y: 300, dx: F64(dx), dy: F64(dy), scale: F64(zoom) / 32 + 0.5 }),
      usual,
    )
  }

  session.obey(:move_map(Motion { x: 300, y: 700, scale: 0.01 }), usual)
  expect session.meters_upriver_at(F64(top)) > 3199 and session.meters_upriver_at(800) < 1
  expect session.meters_upriver_at(bottom - 9) < 840
}

test "a map that the player has moved is fitted again when the phone is turned" {
  var session = on_phone(160, 700)
  session.obey(:move_map(Motion { x: 100, y: 300, dy: 50 }), usual)
  session.resize(800, 390)
  session.fit_between(60, 330)
  expect session.camera.place_under(vec2(800.0, 195.0)) == vec2(3200.0, 720.0)
  session.resize(390, 800)
  session.fit_between(160, 700)
  expect session.meters_upriver_at(160) == 3200
}

test "the map makes way for a taller heading only after a stroke, and doesn't bob back" {
  var session = on_phone(160, 700)
  for command in [Command.point(vec2(100.0, 300.0)), :press(:dredge)] {
    session.obey(command, usual)
  }

  session.fit_between(300, 700)
  expect session.meters_upriver_at(160) == 3200

  session.obey(:lift, usual)
  session.fit_between(300, 700)
  session.fit_between(160, 700)
  expect session.meters_upriver_at(300).round() == 3200
}

test "turning the phone under a resting finger digs no trench" {
  var session = on_phone(160, 700)
  for command in [Command.point(vec2(100.0, 300.0)), :press(:dredge)] {
    session.obey(command, usual)
  }

  session.hear(:frame)
  dug = session.ground().barge
  session.resize(800, 390)
  for event in [Event.frame, :lift] { session.hear(event) }
  expect session.ground().barge == dug
}

test "a resting tool digs in one place, though the camera was pulling back from a ride" {
  set_time_limit(5m)
  var session = start()
  session.obey(:let_sea_in, usual)
  session.play(20)
  for event in [Event.visit(:serpent), :point(:field), :press(:dredge)] { session.hear(event) }
  pressed = session.aim()
  session.play(1)
  expect session.aim() == pressed

  session.hear(:lift)
  session.play(10)
  expect session.camera.meters_per_pixel() > 1.99
}

test "a pinch stops the camera pulling back, though neither finger moves" {
  set_time_limit(5m)
  var session = start()
  session.obey(:let_sea_in, usual)
  session.play(20)
  for event in [Event.visit(:serpent), :frame, :pinch] { session.hear(event) }
  held = session.camera.meters_per_pixel()
  session.play(1)
  expect session.camera.meters_per_pixel() == held and held < 1.5
}
