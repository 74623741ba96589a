// Who lets the sea in, and how fast the tide then runs.
part of session

const steps_per_second = 30.0
const hurried_pace = 4.0

// Until someone plays, the sea lets itself in after this many seconds of low water.
const idle_seconds = 6.0

// By this many of the river's seconds into the flood, the wave has passed the lineup.
const last_takeoff = 260.0

spec fn Session.is_attended(self) -> Bool { @unattended_for is none }

// Pause and Hurry have each changed if this was its own command, and not otherwise.
spec fn Session.keeps_pace_of(self, earlier: Session, command: Command) -> Bool {
  (@is_paused != earlier.is_paused) == (command is :toggle_pause)
    and (@hurries != earlier.hurries) == (command is :toggle_hurry)
}

// Anything but a passing pointer shows that someone is playing. Pause and Hurry need no picture.
fn Session.notice(edit self, command: Command) {
  if command is not :point(_) | :leave { @unattended_for = none }
  if command is :toggle_pause { @is_paused = not @is_paused }
  if command is :toggle_hurry { @hurries = not @hurries }
}

fn Session.let_sea_in(edit self) {
  if @game.estuary.phase is not :low_water { return }

  @end_stroke()
  @game.let_sea_in()
  if @game.estuary.phase is :flood { (@is_paused, @hurries, @shown_tide) = (false, false, none) }
}

fn Session.wait_for_player(edit self, seconds: F64) {
  waited = @unattended_for else return
  @unattended_for = if @game.estuary.phase is :low_water { waited + seconds } else { 0.0 }
  if waited >= idle_seconds { @game.let_sea_in() }
}

// Once there's no ride left to watch, the rest of the tide goes by quickly.
fn Session.pace(self) -> F64 {
  estuary = @game.estuary
  if estuary.phase is :low_water { return 1.0 }
  if @is_paused { return 0.0 }

  is_coming = estuary.phase is :flood and estuary.seconds < last_takeoff
  if @hurries or (@game.crew.pack() is none and not is_coming) { hurried_pace } else { 1.0 }
}
