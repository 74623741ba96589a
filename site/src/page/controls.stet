// What the player has chosen and asked for. The game takes the commands at its next frame.
import vectors { vec2 }
import extra/gestures
import ../rules/stroke { Tool }
import ../session { Command, Settings }

pub var tool = Tool.dredge
pub var settings = Settings {}
pub var picked_tide: Int? = none
var commands: List<Command> = []

pub fn send(command: Command) { @commands.push(command) }

pub fn take_commands() -> List<Command> { replace(edit @commands, []) }

pub fn choose(chosen: Tool) { @tool = chosen }

pub fn pick(tide_number: Int?) { @picked_tide = tide_number }

pub fn set_radius(meters: F64) { @settings.radius = meters.clamp(25.0, 110.0) }

pub fn toggle_follow() { @settings.follows = not @settings.follows }

// ## The pointer

var pointers = gestures.Pointers.new()

table swapped(chosen: Tool) -> Tool {
  :dredge  => :dump
  :dump    => :dredge
  :restore => :restore
}

// The right button, or Shift, swaps the tool. The middle one only pans.
pub fn press(event: PointerEvent) {
  @pointers.press(event)

  // A pinch begins when its second finger lands, though neither may move for a while.
  if @pointers.count() > 1 {
    send(:drag(gestures.Motion { x: event.x, y: event.y, pointer_count: @pointers.count() }))
    return
  }

  if event.button == 1 { return }

  is_swapped = event.button == 2 or event.shift
  send(:point(vec2(event.x, event.y)))
  send(:press(if is_swapped { swapped(@tool) } else { @tool }))
}

pub fn move(event: PointerEvent) {
  if @pointers.move(event) is some(motion) { send(:drag(motion)) }
  if @pointers.count() <= 1 { send(:point(vec2(event.x, event.y))) }
}

pub fn lift(event: PointerEvent) {
  @pointers.lift(event)
  send(:lift)
}

pub fn turn_wheel(event: PointerEvent) {
  event.prevent_default()
  send(:drag(gestures.wheel(event, always_zooms: true)))
}
