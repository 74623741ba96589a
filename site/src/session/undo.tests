import vectors { vec2 }
import ../player { Player, pixel_of, point_at }

test "undo takes back one stroke at a time, barge and all, and can take back putting it all back" {
  var player = Player()
  player.swipe(:dredge, vec2(2000, 200), vec2(2200, 200))
  loaded = player.ground()
  player.swipe(:dump, vec2(2000, 1200), vec2(2800, 1200))
  player.send([:put_all_back])
  expect player.ground() == Player().ground()

  player.send([:undo])
  expect player.ground().moved_liters() > 0
  player.send([:undo])
  expect player.ground() == loaded
  player.send([:undo])
  expect player.is_untouched()
}

// ## One whole gesture after another

// No tool reaches the map from `outside`.
table Spot | x: F64 | y: F64 {
  field    | 2000.0 | 200.0
  river    | 2900.0 | 640.0
  outside  | 1600.0 | -400.0
}

fn Spot.place(self) -> Place { vec2(@x, @y) }

type Gesture = tap(Tool, Spot) | pinch(Tool, Spot) | put_all_back | undo | visit(River)

fn Player.make(edit self, gesture: Gesture) {
  match gesture {
    :tap(tool, spot) => @tap(tool, spot.place())
    :pinch(tool, spot) => {
      @send([point_at(spot.place()), :press(tool)])
      @frame()
      @send([:pinch, :lift, :lift])
    }
    :put_all_back => @send([:put_all_back])
    :undo => @send([:undo])
    :visit(river) => @send([:visit(river)])
  }
}

test "undo retraces the last forty changes to each river's mud, and nothing else" (
  gestures: List<Gesture>,
  is_history_full: Bool,
) {
  set_time_limit(5m)
  var player = Player(), by_river = List.filled(River.all.size, List<Mud>())
  opening = List.filled(if is_history_full { 40 } else { 0 }, Gesture.tap(:dredge, :field))
  undoing = List.filled(41, Gesture.undo)
  for gesture in opening + gestures + undoing + [Gesture.visit(:sabrina)] + undoing {
    before = player.ground()
    player.make(gesture)
    edit earlier = by_river[Int(player.session.game.river)]
    match gesture {
      :visit(river) => expect player.session.game.river == river
      :pinch(_, _) => expect player.ground() == before
      :undo => {
        wanted = earlier.pop() else before
        expect player.ground() == wanted
      }
      else => if player.ground() != before { earlier.push(before) }
    }

    if earlier.size > 40 { _ = earlier.remove(0) }
    expect player.session.can_undo() == not earlier.is_empty()
  }
}

// ## Events that cut into a stroke

// These can come in any order, as when a key is pressed in the middle of a stroke.
type Event =
  | point(Spot)
  | press(Tool)
  | lift
  | frame
  | pinch
  | undo
  | put_all_back
  | let_sea_in
  | visit(River)

fn Player.hear(edit self, events: [Event]) {
  for event in events {
    match event {
      :point(spot) => @send([point_at(spot.place())])
      :press(tool) => @send([:press(tool)])
      :lift => @send([:lift])
      :frame => _ = @frame()
      :pinch => @send([:pinch])
      :undo => @send([:undo])
      :put_all_back => @send([:put_all_back])
      :let_sea_in => @send([:let_sea_in])
      :visit(river) => @send([:visit(river)])
    }
  }
}

fn total_liters(mud: Mud) -> Int { mud.barge + mud.heights.sum(height => Int(height)) }

fn expect_honest_undo(events: [Event]) {
  var player = Player()
  player.hear([:point(:field)])
  player.hear(events)

  while player.session.can_undo() {
    before = player.ground()
    player.send([:undo])
    expect player.ground() != before and total_liters(player.ground()) == total_liters(before)
  }

  mud = player.ground()
  expect mud.heights == mud.natural or player.session.game.estuary.phase is :flood
}

test "each undo that's offered changes the mud and loses none, back to the untouched river" (
  events: List<Event>,
) {
  set_time_limit(5m)

  // More events than this could make more changes than undo remembers.
  for batch in events.chunks(40) { expect_honest_undo(batch) }
}

test "undo is right whatever cuts into a stroke" {
  cut = each(Event.undo, :put_all_back, :let_sea_in, :press(:dump), :pinch, :visit(:sabrina))
  expect_honest_undo([:press(:dredge), :frame, cut, :frame, :lift])
  expect_honest_undo([:press(:dredge), :lift, :press(:restore), :frame, cut, :frame, :lift])
}

// However the pointer wanders, it's at some time more than a fingertip from where it went down.
test "whatever cuts into a line that's being drawn, only Undo throws the work away" (
  wandering: List<(i8, i8)>,
  furthest: u8,
  interruption: Event,
) {
  set_time_limit(5m)
  var player = Player()
  player.hear([:point(:field), :press(:dredge)])
  offsets = [vec2(21 + F64(furthest), 0.0)] + wandering.map(((x, y)) => vec2(F64(x), F64(y)))
  for offset in offsets {
    player.send([:point(pixel_of(Spot.field.place()) + offset)])
    player.frame()
  }

  drawn = player.ground()
  player.hear([interruption, :visit(:sabrina)])
  if interruption is :put_all_back { player.send([:undo]) }
  match interruption {
    :undo => expect player.ground() == Player().ground()
    :frame | :lift => expect player.ground().barge >= drawn.barge
    else => expect player.ground() == drawn
  }
}
