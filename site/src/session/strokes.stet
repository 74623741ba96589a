// The tool in hand, from the press that begins a stroke until it ends.
part of session

// However quickly a tool is dragged over a place, it does this many seconds of work there. That's
// enough to cut a channel through a field, or to raise a bank from the river.
const pass_seconds = 0.5

// A finger that's about to pinch may slip by this many pixels before the other one lands.
const slip_pixels = 20.0

// The tool went down at `start`, and was at `from` when it last did some work. `before` is the mud
// as the stroke found it, and `is_line` says that it has gone further than a finger slips.
// `unfinished` has the cells that Restore has passed over, and that are waiting on the barge.
data Stroke {
  tool: Tool,
  start: Place,
  from: Place,
  before: Mud,
  is_line: Bool = false,
  unfinished: Set<Cell> = Set(),
}

// Where the tool would work, if it could. Only one that's already held reaches under a panel.
pub fn Session.aim(self) -> Place? {
  claim (result is not none)
    == (@game.estuary.phase is :low_water
      and @pointer is not none
      and (@stroke is not none or not @is_over_panel()))

  if @game.estuary.phase is not :low_water or (@stroke is none and @is_over_panel()) { return none }

  @camera.place_under(try @pointer)
}

pub fn Session.held_tool(self) -> Tool? { @stroke?.tool }

// Only a press begins a stroke, and while it lasts, only the pointer changes it or the game.
spec fn Session.keeps_stroke_of(self, earlier: Session, command: Command) -> Bool {
  @stroke is none or match command {
    :press(_) => true
    :point(_) | :lift => earlier.stroke is not none
    else => identical(@stroke, earlier.stroke) and identical(@game, earlier.game)
  }
}

// The pointer is where it was last said to be.
spec fn Session.follows_pointer(self, earlier: Session, command: Command) -> Bool {
  identical(@pointer, match command {
    :point(pixel) => some(pixel)
    :leave => none
    else => earlier.pointer
  })
}

fn Session.point(edit self, pixel: Vec2<F64>, settings: Settings) {
  @pointer = pixel

  // Restore doesn't wait for a frame, which would cut the corners of a quick drag.
  if @held_tool() is some(:restore) { @work(0, settings) }
}

// At low water, any press on the open map begins a stroke, and no other press does. It starts under
// the pointer, with nothing left over from an earlier one.
spec fn Session.has_pressed(self, tool: Tool) -> Bool {
  can_begin = @game.estuary.phase is :low_water and @pointer is not none and not @is_over_panel()
  stroke = @stroke else return not can_begin
  can_begin
    and stroke.tool == tool
    and identical(@aim(), some(stroke.from))
    and stroke.unfinished.is_empty()
}

fn Session.press(edit self, tool: Tool) {
  proved require @is_attended()

  @end_stroke()
  if @aim() is some(from) {
    @stroke = Stroke { tool, start: from, from, before: @game.estuary.mud }
  }
}

fn Session.lift(edit self, settings: Settings) {
  // A click may begin and end between two frames, and should still leave a mark.
  @work(0.02, settings)
  @end_stroke()
}

// A pinch takes back all that its first finger did, unless that was a line.
spec fn Session.has_pinched(self, earlier: Session) -> Bool {
  stroke = earlier.stroke else return true
  earlier.is_drawing_line() or @game.estuary.mud == stroke.before
}

// A pinch begins with one finger, whose mark wasn't meant. A line was, so it's kept, with any part
// that was drawn since the last frame.
fn Session.pinch(edit self, settings: Settings) {
  if @is_drawing_line() {
    @work(0, settings)
  } else if @stroke is some(stroke) {
    @game.revert_to(stroke.before)
  }

  @end_stroke()
  @camera.hold()
}

// Whether the tool is further from where it went down than a finger slips, or has been.
fn Session.is_drawing_line(self) -> Bool {
  stroke = @stroke else return false
  stroke.is_line
    or (@aim() is some(at)
      and (at - stroke.start).length() > slip_pixels * @camera.meters_per_pixel())
}

fn Session.end_stroke(edit self) {
  if @stroke.take() is some(stroke) { @changes.record(stroke.before, @game.estuary.mud) }
}

// If Restore was held, its ring has gone straight to the pointer. It has done what it passed over
// and nothing else, and only remembers those cells that the barge kept it from finishing.
spec fn Session.has_restored(self, earlier: Session, reach: F64) -> Bool {
  stroke = earlier.stroke else return true
  if stroke.tool is not :restore { return true }

  mud = @game.estuary.mud
  pixel = @pointer
    else return mud == earlier.game.estuary.mud
      and (@stroke is none or identical(@stroke, earlier.stroke))
  to = earlier.camera.place_under(pixel)
  ring = Sweep {
    tool: :restore,
    from: stroke.from,
    to,
    reach,
    seconds: 0,
    unfinished: stroke.unfinished,
  }

  ring.restores(earlier.game.estuary.mud, mud)
    and if @stroke is some(now) {
      now.tool is :restore and identical(now.from, to) and every cell: Cell {
        now.unfinished.has(cell)
          == (ring.has_passed(cell) and mud.heights[cell] != mud.natural[cell])
      }
    } else {
      true
    }
}

fn Session.work(edit self, seconds: F64, settings: Settings) {
  claim @has_restored(old self, settings.reach)

  to = @aim() else return
  is_line = @is_drawing_line()
  edit stroke = @stroke else return
  passes = min((to - stroke.from).length() / (settings.reach * 1.4), 1.0)
  effort = max(seconds, passes * pass_seconds)
  sweep = Sweep {
    tool: stroke.tool,
    from: stroke.from,
    to,
    reach: settings.reach,
    seconds: effort,
    unfinished: stroke.unfinished,
  }

  spec found = @game.estuary.mud
  @game.reshape(sweep)
  proof if stroke.tool is :restore {
    mud.restoring_adds_up(stroke.before, found, @game.estuary.mud)
  }

  stroke.unfinished = sweep.left_to_restore(@game.estuary.mud)
  stroke.from = to
  stroke.is_line = is_line
}
