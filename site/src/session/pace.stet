// Who lets the sea in, and how fast the tide then runs.
part of session

const steps_per_second = 30.0
const hurried_pace = 4.0

// Until someone plays, the sea lets itself in after this many seconds of low water.
const idle_seconds = 6.0

// By this many of the river's seconds into the flood, the wave has passed the lineup.
const last_takeoff = 260.0

spec fn Session.is_attended(self) -> Bool { @unattended_for is none }

// Anything but a passing pointer shows that someone is playing, and that's never forgotten.
spec fn Session.has_noticed(self, earlier: Session, command: Command) -> Bool {
  @is_attended() == (earlier.is_attended() or command is not :point(_) | :leave)
}

// Pause and Hurry have each changed if this was its own command, and not otherwise.
spec fn Session.keeps_pace_of(self, earlier: Session, command: Command) -> Bool {
  (@is_paused != earlier.is_paused) == (command is :toggle_pause)
    and (@hurries != earlier.hurries) == (command is :toggle_hurry)
}

// This is the part of a command that needs no picture.
fn Session.notice(edit self, command: Command) {
  if command is not :point(_) | :leave { @unattended_for = none }
  if command is :toggle_pause { @is_paused = not @is_paused }
  if command is :toggle_hurry { @hurries = not @hurries }
}

// Asking for a tide while one runs only shows that someone is playing. A new tide is neither paused
// nor hurried, and if the sea can't come in, those stay as they were.
spec fn Session.has_let_sea_in(self, earlier: Session) -> Bool {
  if earlier.game.estuary.phase is not :low_water {
    identical(self, Session { ..earlier, unattended_for: none })
  } else if @game.estuary.phase is :flood {
    not @is_paused and not @hurries
  } else {
    @is_paused == earlier.is_paused and @hurries == earlier.hurries
  }
}

fn Session.let_sea_in(edit self) {
  if @game.estuary.phase is not :low_water { return }

  @end_stroke()
  @game.let_sea_in()
  if @game.estuary.phase is :flood { (@is_paused, @hurries, @shown_tide) = (false, false, none) }
}

fn Session.wait_for_player(edit self, seconds: F64) {
  waited = @unattended_for else return
  @unattended_for = if @game.estuary.phase is :low_water { waited + seconds } else { 0.0 }
  if waited >= idle_seconds { @game.let_sea_in() }
}

// Once there's no ride left to watch, the rest of the tide goes by quickly.
fn Session.pace(self) -> F64 {
  estuary = @game.estuary
  if estuary.phase is :low_water { return 1.0 }
  if @is_paused { return 0.0 }

  is_coming = estuary.phase is :flood and estuary.seconds < last_takeoff
  if @hurries or (@game.crew.pack() is none and not is_coming) { hurried_pace } else { 1.0 }
}
