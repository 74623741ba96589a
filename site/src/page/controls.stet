// What the player has chosen and asked for. The game takes the commands at its next frame.
import vectors { vec2 }
import ../rules/stroke { Tool }
import ../session { Command, Settings }

pub var tool = Tool.dredge
pub var settings = Settings {}
var commands: List<Command> = []

pub fn send(command: Command) { @commands.push(command) }

pub fn take_commands() -> List<Command> { replace(edit @commands, []) }

pub fn choose(chosen: Tool) {
  @tool = chosen
  send(:attend)
}

pub fn set_radius(meters: F64) { @settings.radius = meters.clamp(25.0, 110.0) }

pub fn toggle_follow() { @settings.follows = not @settings.follows }

pub fn toggle_hurry() { @settings.hurries = not @settings.hurries }

pub fn toggle_pause() { @settings.is_paused = not @settings.is_paused }

pub fn let_sea_in() {
  (@settings.hurries, @settings.is_paused) = (false, false)
  send(:let_sea_in)
}

// ## The pointer

// The right button, or Shift, uses the tool that isn't chosen.
pub fn press(event: PointerEvent) {
  is_swapped = event.button == 2 or event.shift
  move(event)
  send(:press(if (@tool is :dredge) != is_swapped { :dredge } else { :dump }))
}

pub fn move(event: PointerEvent) { send(:point(vec2(event.x, event.y))) }

pub fn lift() { send(:lift) }
