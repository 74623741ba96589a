// The Restore tool, played through the session.
import vectors { vec2 }
import ../player { Nearby, Player, point_at }
import ../rules/grid { Cell, Place }

// A path through these places, with a frame after each or with none at all.
fn Player.restore_along(edit self, path: [Place], reach: F64, has_frames: Bool) {
  @settings.reach = reach
  @send([point_at(path[0]), :press(:restore)])
  for place in path {
    @send([point_at(place)])
    if has_frames { @frame() }
  }

  @send([:lift])
}

fn cells_where(is_wanted: fn(Cell) -> Bool) -> List<Cell> {
  List<Cell>.filled_by(grid.cell_count, cell => cell).filter(is_wanted)
}

// The tap is on the middle of a cell, so four more have their centers right on the ring.
test "a tap of Restore does just the cells whose centers are inside the ring, and does them fully" {
  var player = Player()
  player.swipe(:dredge, vec2(1900, 205), vec2(2100, 205))
  dug = player.ground()
  player.restore_along([vec2(2005, 205)], 30, false)
  restored = player.ground()
  changed = cells_where(cell => restored.heights[cell] != dug.heights[cell])
  expect changed == List<Cell>.filled_by(25, k => grid.cell_at(198 + k % 5, 18 + k / 5))
  expect changed.all(cell => restored.heights[cell] == restored.natural[cell])
}

test "a drag of Restore that's over within a frame goes round its corner" {
  var player = Player()
  (first, corner, last) = (vec2(1800.0, 100.0), vec2(2400.0, 100.0), vec2(2400.0, 500.0))
  shortcut = (first + last) / 2.0
  for place in [corner, shortcut] { player.tap(:dredge, place) }
  player.restore_along([first, corner, last], 60, false)
  expect player.change_at(2400, 100) == 0 and player.change_at(2100, 300) < 0
}

const pit = vec2(1800.0, 200.0)
const heap = vec2(2600.0, 200.0)

fn after_pit_and_heap() -> Player {
  var player = Player()
  player.tap(:dredge, pit)
  player.tap(:dump, heap)
  expect player.ground().barge == 0 and player.ground() != Player().ground()
  player
}

test "one drag of Restore does a pit and its heap, in either order and at any speed" {
  (path, has_frames) = (each([pit, heap], [heap, pit]), each(true, false))
  var player = after_pit_and_heap()
  heaped = player.ground()
  player.restore_along(path, 50, has_frames)
  expect player.ground() == Player().ground()
  player.send([:undo])
  expect player.ground() == heaped
}

test "a pit that Restore had no mud for isn't filled by a later stroke elsewhere" {
  var player = after_pit_and_heap()
  heaped = player.ground()
  player.tap(:restore, pit)
  expect player.ground() == heaped

  player.tap(:restore, heap)
  expect player.change_at(heap.x, heap.y) == 0 and player.change_at(pit.x, pit.y) < 0
}

// The taps are on a field, in the river and off the map.
test "Restore changes nothing on an untouched river, and leaves nothing to undo" {
  var player = Player()
  for place in [vec2(2000.0, 200.0), vec2(2900.0, 640.0), vec2(1600.0, -400.0)] {
    player.tap(:restore, place)
  }

  player.swipe(:restore, vec2(0, 720), vec2(3200, 200))
  expect player.is_untouched()
}

// ## Giving back an earlier tide

test "a tap of Restore takes out a pit, or a shoal where the sea is too deep to dredge" {
  set_time_limit(10m)
  var player = Player()
  (untouched, field, sea) = (player.ground(), vec2(1400.0, 1050.0), vec2(5.0, 720.0))
  player.run_tide()
  player.hold(:dredge, field, 0.5, reach: 25)
  expect player.picked(1).can_use
  player.tap(:restore, field, reach: 110)
  expect player.ground() == untouched and not player.picked(1).can_use
  player.run_tide()

  player.hold(:dredge, field, 0.5, reach: 25)
  player.hold(:dump, sea, 1, reach: 25)
  shoaled = player.ground()
  shoal = cells_where(cell => shoaled.heights[cell] > untouched.heights[cell])
  expect shoaled.barge == 0 and shoal.any(cell => untouched.heights[cell] < -300_000)
  for place in [sea, field] { player.tap(:restore, place, reach: 110) }
  player.run_tide()
  expect player.readout().logbook.map(line => (line.total, line.same_ground_as))
    == [(7348, none), (7348, 1), (7348, 1)]
}

test "Restore takes out a dam and its trench and leaves older work, and Undo brings each back" {
  set_time_limit(20m)
  var player = Player()
  player.run_tide()
  player.hold(:dredge, vec2(2000, 150), 0.5)
  player.hold(:dump, vec2(2600, 150), 1, reach: 110)
  northern = player.ground()
  player.run_tide()
  player.swipe(:dredge, vec2(1300, 1150), vec2(1550, 1150))
  for _ in 0..2 { player.swipe(:dump, vec2(1400, 500), vec2(1400, 820)) }
  dammed = player.ground()
  player.run_tide()
  three_tides = player.entries()

  player.swipe(:restore, vec2(1400, 500), vec2(1400, 820), reach: 60)
  trenched = player.ground()
  player.swipe(:restore, vec2(1300, 1150), vec2(1550, 1150), reach: 60)
  expect player.ground() == northern and northern.moved_liters() > 0
  player.run_tide()
  expect player.are_same_tides(4, 2) and not player.are_same_tides(4, 3)
  expect player.readout().logbook.map(line => line.same_ground_as) == [none, none, none, 2]

  player.send([:undo])
  expect player.ground() == trenched and trenched.barge > 0 and player.picked(3).can_use
  player.send([:undo])
  expect player.ground() == dammed and not player.picked(3).can_use
  expect player.entries()[..3] == three_tides
}

// ## A plain model

type Earthworks = List<(Bool, Nearby, Nearby)> where it.size <= 6
type Turns = List<Nearby> where it.size <= 4

// The model's own geometry: the nearest point is an end of the line, or else square to it.
fn gap_to_line(place: Place, from: Place, to: Place) -> F64 {
  (span, offset) = (to - from, place - from)
  if 0 < offset.dot(span) < span.dot(span) {
    return (offset.x * span.y - offset.y * span.x).abs() / span.length()
  }

  min(offset.length(), (place - to).length())
}

// The reach isn't a round number, so that rounding never decides whether a cell is inside.
test "Restore agrees with a plain model, whatever was dug and however it's dragged" (
  works: Earthworks,
  first: Nearby,
  turns: Turns,
  extra_reach: u8,
  has_frames: Bool,
) {
  set_time_limit(5m)
  var player = Player()
  for (is_dug, from, to) in works {
    player.swipe(if is_dug { :dredge } else { :dump }, from.place(), to.place())
  }

  (before, reach) = (player.ground(), 25.0123 + F64(extra_reach) / 3)
  path = ([first, first] + turns).map(turn => turn.place())
  player.restore_along(path, reach, has_frames)

  after = player.ground()
  var wanted_load = Int(before.barge), is_all_natural = true
  for cell, was in before.heights {
    (now, natural) = (after.heights[cell], before.natural[cell])
    is_passed = was != natural
      and List
        .filled_by(path.size - 1, k => gap_to_line(grid.center(cell), path[k], path[k + 1]))
        .any(gap => gap < reach)
    expect if is_passed { min(was, natural) <= now <= max(was, natural) } else { now == was }
    if is_passed {
      wanted_load += was - natural
      if now != natural { is_all_natural = false }
    }
  }

  expect after.barge == wanted_load.clamp(0, 300_000_000)
  expect is_all_natural == (after.barge == wanted_load)
}
