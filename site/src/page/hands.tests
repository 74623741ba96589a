import vectors { vec2 }
import ../rules/mud { Mud }
import ../session { Session, Settings }

const usual = Settings {}

// The session, with the hands that play it. In this window, a pixel is two meters.
data Player { playing: Session, hands: Hands = Hands.new() }

fn start() -> Player {
  var playing = Session(:sabrina)
  playing.resize(1600, 720)
  Player { playing }
}

// A frame follows each event.
fn Player.hear(edit self, signal: Signal, event: PointerEvent) {
  for command in @hands.hear(signal, event) { @playing.obey(command, usual) }
  _ = @playing.advance(0.01, usual)
}

fn Player.ground(self) -> Mud { @playing.game.estuary.mud }

// A pixel in the northeast of the map.
data Nearby { x: u8, y: u8 }

fn Nearby.event(self, id: Int) -> PointerEvent {
  PointerEvent { x: 1000 + F64(@x), y: F64(@y), id }
}

// A lift comes without a press when a button that went down on a panel is let go over the map.
table Passing | signal: Signal {
  move        | :move
  leave       | :leave
  lift        | :lift
}

data Turn { to: Nearby, passing: Passing, at: Nearby, is_pen: Bool }
type Turns = List<Turn> where it.size <= 6

test "a stroke moves the same mud, whatever other pointers pass by" (
  tool: Tool,
  from: Nearby,
  turns: Turns,
) {
  set_time_limit(5m)
  var alone = start()
  alone.hear(:press(:dredge), Nearby { x: 0, y: 0 }.event(1))
  for signal in [Signal.move, :lift] { alone.hear(signal, Nearby { x: 255, y: 255 }.event(1)) }
  alone.hear(:press(tool), from.event(3))

  var crowded = copy alone
  for turn in turns {
    crowded.hear(turn.passing.signal, turn.at.event(if turn.is_pen { 2 } else { 1 }))
    _ = alone.playing.advance(0.01, usual)
    alone.hear(:move, turn.to.event(3))
    crowded.hear(:move, turn.to.event(3))
    expect crowded.ground().barge == alone.ground().barge and crowded.ground() == alone.ground()
  }
}

// Whether a drag digs, if it begins this long after a click on a button, and this far from it.
fn digs_after_click(milliseconds: Int, dx: Int, dy: Int) -> Bool {
  var player = start()
  player.hands.remember(Click { pixel: vec2(1000.0, 100.0), time_stamp: 9000 })
  press = PointerEvent { x: F64(1000 + dx), y: F64(100 + dy), time_stamp: F64(9000 + milliseconds) }
  later = PointerEvent { x: 1100, y: 100, time_stamp: 20_000 }
  player.hear(:press(:dredge), press)
  for signal in [Signal.move, :lift] { player.hear(signal, later) }
  player.playing.can_undo()
}

test "a press within half a second and twenty pixels of a click moves no mud, even if it's dragged" {
  expect not digs_after_click(0, 0, 0) and not digs_after_click(500, -12, 16)
  expect digs_after_click(501, 0, 0) and digs_after_click(0, 21, 0) and digs_after_click(0, 15, -15)
}
