import vectors { vec2 }
import ../player { Nearby, Player, pixel_of }

// A player whose commands all come from the pointers' events.
data Rig { player: Player, hands: Hands }

fn Rig.new() -> Rig { Rig { player: Player(), hands: Hands() } }

// A frame follows each event.
fn Rig.hear(edit self, signal: Signal, event: PointerEvent) {
  @player.send(@hands.hear(signal, event))
  @player.frame()
}

fn Nearby.event(self, id: Int) -> PointerEvent {
  pixel = pixel_of(@place())
  PointerEvent { x: pixel.x, y: pixel.y, id }
}

// A lift comes without a press when a button that went down on a panel is let go over the map.
table Passing | signal: Signal {
  move        | :move
  leave       | :leave
  lift        | :lift
}

data Turn { to: Nearby, passing: Passing, at: Nearby, is_pen: Bool }
type Turns = List<Turn> where it.size <= 6

test "a stroke moves the same mud, whatever other pointers pass by" (
  tool: Tool,
  from: Nearby,
  turns: Turns,
) {
  set_time_limit(5m)
  var alone = Rig()
  alone.hear(:press(:dredge), Nearby { x: 0, y: 0 }.event(1))
  for signal in [Signal.move, :lift] { alone.hear(signal, Nearby { x: 255, y: 255 }.event(1)) }
  alone.hear(:press(tool), from.event(3))

  var crowded = copy alone
  for turn in turns {
    crowded.hear(turn.passing.signal, turn.at.event(if turn.is_pen { 2 } else { 1 }))
    alone.player.frame()
    alone.hear(:move, turn.to.event(3))
    crowded.hear(:move, turn.to.event(3))
    (ground, wanted) = (crowded.player.ground(), alone.player.ground())
    expect ground.barge == wanted.barge and ground == wanted
  }
}

// Whether a drag digs, if it begins this long after a click on a button, and this far from it.
fn digs_after_click(milliseconds: Int, dx: Int, dy: Int) -> Bool {
  var rig = Rig()
  rig.hands.remember(Click { pixel: vec2(1000.0, 100.0), time_stamp: 9000 })
  press = PointerEvent { x: F64(1000 + dx), y: F64(100 + dy), time_stamp: F64(9000 + milliseconds) }
  later = PointerEvent { x: 1100, y: 100, time_stamp: 20_000 }
  rig.hear(:press(:dredge), press)
  for signal in [Signal.move, :lift] { rig.hear(signal, later) }
  rig.player.session.can_undo()
}

test "a press within half a second and twenty pixels of a click moves no mud, even if it's dragged" {
  expect not digs_after_click(0, 0, 0) and not digs_after_click(500, -12, 16)
  expect digs_after_click(501, 0, 0) and digs_after_click(0, 21, 0) and digs_after_click(0, 15, -15)
}
