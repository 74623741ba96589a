// What the player has chosen and asked for. The game takes the commands at its next frame.
import browser
import vectors { vec2 }
import extra/gestures
import ../rules/tools { Tool }
import ../session { Command, Settings }
import ./hands { Click, Hands, Signal }

pub var tool = Tool.dredge
pub var settings = Settings {}
pub var picked_tide: Int? = none
var commands: List<Command> = []

pub fn send(command: Command) { @commands.push(command) }

pub fn take_commands() -> List<Command> { replace(edit @commands, []) }

pub fn choose(chosen: Tool) { @tool = chosen }

pub fn pick(tide_number: Int?) { @picked_tide = tide_number }

pub fn set_reach(meters: F64) { @settings.reach = meters.clamp(25.0, 110.0) }

pub fn toggle_follow() { @settings.follows = not @settings.follows }

// ## The pointer

var hands = Hands()

pub fn hear(signal: Signal, event: PointerEvent) { @commands.append(@hands.hear(signal, event)) }

table swapped(chosen: Tool) -> Tool {
  :dredge  => :dump
  :dump    => :dredge
  :restore => :restore
}

// The right button, or Shift, swaps the tool.
pub fn press(event: PointerEvent) {
  is_swapped = event.button == 2 or event.shift
  hear(:press(if is_swapped { swapped(@tool) } else { @tool }), event)
}

// The toolbar and the menu keep their fingers from the map, but the browser knows of them all. It
// only calls a finger primary if no other was down when it landed.
pub fn note_press(event: PointerEvent) {
  send(:attend)
  is_primary = browser.event_of(event.handle)?.as<browser.PointerEvent>()?.is_primary
  if event.touch and is_primary == false { hear(:second_finger, event) }
}

// A tap that just misses a button may still click it. A click that a key made has no place.
pub fn note_click(event: PointerEvent) {
  if event.click_count > 0 { remember_if_on_button(event) }
}

// A button that's off gets no click, but it does see the pointer let go.
pub fn note_release(event: PointerEvent) { remember_if_on_button(event) }

fn remember_if_on_button(event: PointerEvent) {
  target = browser.event_of(event.handle)?.target?.as<browser.Element>()
  if target?.closest("button") is none { return }

  pixel = vec2(event.client_x, event.client_y)
  @hands.remember(Click { pixel, time_stamp: event.time_stamp })
}

pub fn turn_wheel(event: PointerEvent) {
  event.prevent_default()
  send(:move_map(gestures.wheel(event, always_zooms: true)))
}
