// Someone who plays a session with no page around it, for the tests to share. Places are in meters.
import vectors { Vec2, vec2 }
import ./page/logbook_view { Picked }
import ./page/readout { Readout }
import ./rules/grid { Place }
import ./rules/logbook { Entry }
import ./rules/mud { Mud }
import ./rules/rivers { River }
import ./rules/tools { Tool }
import ./session { Command, Session, Settings }

// The camera doesn't follow the riders, so that a pixel is always the same place.
pub data Player { session: Session, settings: Settings = Settings { follows: false } }

pub fn Player.new(river: River = :sabrina) -> Player {
  var playing = Session(river)
  playing.resize(1600, 720)
  Player { session: playing }
}

// The whole map just fills a player's window.
pub fn pixel_of(place: Place) -> Vec2<F64> { place / 2.0 }

pub fn point_at(place: Place) -> Command { :point(pixel_of(place)) }

// A pixel in the northeast of the map, where generated strokes often cross.
pub data Nearby { x: u8, y: u8 }

pub fn Nearby.place(self) -> Place { vec2(1000 + F64(@x), F64(@y)) * 2.0 }

// ## Commands and time

pub fn Player.send(edit self, commands: [Command]) {
  for command in commands { @session.obey(command, @settings) }
}

// One frame. Returns how many of the river's seconds have passed.
pub fn Player.frame(edit self, seconds: F64 = 0.01) -> ignorable F64 {
  @session.advance(seconds, @settings)
}

pub fn Player.watch(edit self, seconds: Int) {
  for _ in 0..seconds * 10 { @frame(seconds: 0.1) }
}

pub fn Player.finish_tide(edit self) {
  expect not @is_low_water()
  while not @is_low_water() { @frame(seconds: 0.25) }
}

pub fn Player.run_tide(edit self) {
  @send([:let_sea_in])
  @finish_tide()
}

// ## Strokes

// A straight stroke that's over within a frame.
pub fn Player.swipe(edit self, tool: Tool, from: Place, to: Place, reach: F64 = 45) {
  settings = Settings { ..@settings, reach }
  for command in [point_at(from), :press(tool), point_at(to), :lift] {
    @session.obey(command, settings)
  }
}

pub fn Player.tap(edit self, tool: Tool, at: Place, reach: F64 = 45) {
  @swipe(tool, at, at, reach: reach)
}

// The tool rests in one place for this long.
pub fn Player.hold(edit self, tool: Tool, at: Place, seconds: F64, reach: F64 = 45) {
  @send([point_at(at), :press(tool)])
  settings = Settings { ..@settings, reach }
  _ = @session.advance(seconds, settings)
  @session.obey(:lift, settings)
}

// The mud comes from the fields along the southern edge, and what's left over goes to the north.
pub fn Player.dam(edit self, x: F64, north: F64, south: F64) {
  @swipe(:dredge, vec2(1200, 1380), vec2(3100, 1380))
  for _ in 0..2 { @swipe(:dump, vec2(x, north), vec2(x, south)) }
  for y in [60.0, 140.0, 220.0] { @swipe(:dump, vec2(1200, y), vec2(3100, y)) }
  expect @readout().barge_liters == 0
}

// ## What there is to see

// What the page would show, with this tool chosen and this tide picked in the logbook.
pub fn Player.readout(self, tool: Tool = :dredge, picked: Int? = none) -> Readout {
  Readout.of(@session, tool, picked)
}

pub fn Player.picked(self, tide_number: Int) -> Picked {
  @readout(picked: tide_number).picked else panic("there's no such tide")
}

pub fn Player.is_low_water(self) -> Bool { @session.game.estuary.phase is :low_water }

pub fn Player.entries(self) -> List<Entry> { @session.game.entries }

// Whether two of the logged tides had the same tracks and endings.
pub fn Player.are_same_tides(self, number: Int, other_number: Int) -> Bool {
  (one, other) = (@session.game.entries[number - 1], @session.game.entries[other_number - 1])
  one.tracks == other.tracks and one.endings == other.endings
}

pub fn Player.ground(self) -> Mud { @session.game.estuary.mud }

pub fn Player.is_untouched(self) -> Bool {
  @ground() == Mud(@ground().natural) and not @session.can_undo()
}

// How many meters the ground at a place is above its natural height.
pub fn Player.change_at(self, x: F64, y: F64) -> F64 {
  (mud, cell) = (@session.game.estuary.mud, grid.cell_under(vec2(x, y)))
  grid.to_meters(mud.heights[cell] - mud.natural[cell])
}
