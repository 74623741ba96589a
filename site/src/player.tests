// Someone who plays a session with no page around it, for the tests to share. Places are in meters.
import vectors { Vec2, vec2 }
import ./rules/grid { Place }
import ./rules/mud { Mud }
import ./rules/rivers { River }
import ./rules/tools { Tool }
import ./session { Command, Session, Settings }

// The camera doesn't follow the riders, so that a pixel is always the same place.
pub data Player { session: Session, settings: Settings = Settings { follows: false } }

pub fn Player.new(river: River = :sabrina) -> Player {
  var playing = Session(river)
  playing.resize(1600, 720)
  Player { session: playing }
}

// The whole map just fills a player's window.
pub fn pixel_of(place: Place) -> Vec2<F64> { place / 2.0 }

pub fn point_at(place: Place) -> Command { :point(pixel_of(place)) }

// A pixel in the northeast of the map, where generated strokes often cross.
pub data Nearby { x: u8, y: u8 }

pub fn Nearby.place(self) -> Place { vec2(1000 + F64(@x), F64(@y)) * 2.0 }

// ## Commands and time

pub fn Player.send(edit self, commands: [Command]) {
  for command in commands { @session.obey(command, @settings) }
}

// One frame. Returns how many of the river's seconds have passed.
pub fn Player.frame(edit self, seconds: F64 = 0.01) -> ignorable F64 {
  @session.advance(seconds, @settings)
}

pub fn Player.watch(edit self, seconds: Int) {
  for _ in 0..seconds * 10 { @frame(seconds: 0.1) }
}

// ## Strokes

// A straight stroke that's over within a frame.
pub fn Player.swipe(edit self, tool: Tool, from: Place, to: Place, reach: F64 = 45) {
  settings = Settings { ..@settings, reach }
  for command in [point_at(from), :press(tool), point_at(to), :lift] {
    @session.obey(command, settings)
  }
}

pub fn Player.tap(edit self, tool: Tool, at: Place, reach: F64 = 45) {
  @swipe(tool, at, at, reach: reach)
}

// ## What there is to see

pub fn Player.ground(self) -> Mud { @session.game.estuary.mud }

pub fn Player.is_untouched(self) -> Bool {
  @ground() == Mud(@ground().natural) and not @session.can_undo()
}

// How many meters the ground at a place is above its natural height.
pub fn Player.change_at(self, x: F64, y: F64) -> F64 {
  (mud, cell) = (@session.game.estuary.mud, grid.cell_under(vec2(x, y)))
  grid.to_meters(mud.heights[cell] - mud.natural[cell])
}
