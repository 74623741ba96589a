// Turns the events of all the fingers, mice and pens into commands for the session's one tool.
import vectors { Vec2, vec2 }
import extra/gestures { Pointers }
import ../rules/tools { Tool }
import ../session { Command }

const middle_button = 1

// A press that's this soon after a click on a button, and this near it, may be the second half of a
// double click. The button may have gone by then, and left the map under the pointer.
const double_click_ms = 500.0
const double_click_pixels = 20.0

// What a pointer has done on the map. `second_finger` is one that has landed anywhere on the page
// while another was down, and follows its `press` if it has one.
pub type Signal = press(Tool) | move | lift | leave | second_finger

// A click or a tap on a button, in the window's pixels and the events' milliseconds.
pub data Click { pixel: Vec2<F64>, time_stamp: F64 }

fn Click.is_doubled_by(self, press: PointerEvent) -> Bool {
  press.time_stamp - @time_stamp <= double_click_ms
    and (vec2(press.x, press.y) - @pixel).length() <= double_click_pixels
}

// `holder` is the pointer that began the stroke, until the session has been told to end it.
pub type Hands { on_map: Pointers = Pointers.new(), holder: Int? = none, last_click: Click? = none }
  claim @holder is none or @on_map.count() <= 1

pub fn Hands.new() -> Hands { Hands {} }

pub fn Hands.remember(edit self, click: Click) { @last_click = click }

pub fn Hands.hear(edit self, signal: Signal, event: PointerEvent) -> List<Command> {
  // A stroke belongs to the pointer that began it, for as long as it lasts.
  claim if result.any(command => command is :press(_)) {
    @holder == event.id
  } else {
    @holder == old @holder or result.any(command => command.ends_stroke())
  }

  // No other pointer can move the tool or take it over, and it takes a press to cut the stroke
  // short.
  claim if old @holder is some(id) and id != event.id {
    every command in result {
      command is :move_map(_) or (command is :pinch and signal is :press(_) | :second_finger)
    }
  }

  // The tool goes down where its own pointer is, follows it, and is let go with it.
  spec here = Command.point(vec2(event.x, event.y))
  claim every command in result { command is not :point(_) or identical(command, here) }
  claim not result.any(command => command is :press(_)) or identical(result[0], here)
  claim old @holder != event.id or match signal {
    :move => result.any(command => identical(command, here))
    :lift => result.any(command => command is :lift)
    else => true
  }

  // A press by itself begins a stroke, unless it's within half a second and twenty pixels of a
  // click on a button.
  spec is_double = old @last_click is some(click)
    and event.time_stamp - click.time_stamp <= 500
    and (vec2(event.x, event.y) - click.pixel).length() <= 20
  claim if result.any(command => command is :press(_)) {
    signal is :press(_) and not is_double
  } else {
    is_alone = old @holder is none and @on_map.count() <= 1
    signal is not :press(_) or is_double or not is_alone or event.button == middle_button
  }

  claim identical(@last_click, old @last_click)

  // A second finger makes a pinch of any stroke, so there's none left when two fingers move.
  claim every command in result {
    if command is :move_map(motion) and motion.pointer_count > 1 { old @holder is none }
  }

  claim if signal is :second_finger {
    @holder is none and every command in result { command is :pinch }
  }

  match signal {
    :press(tool) => @press(tool, event)
    :move => @move(event)
    :lift => @lift(event)
    :leave => if @is_bystander(event) { [] } else { [:leave] }
    :second_finger => if @holder.take() is none { [] } else { [:pinch] }
  }
}

fn Hands.is_bystander(self, event: PointerEvent) -> Bool { @holder is some(id) and id != event.id }

fn Hands.press(edit self, tool: Tool, event: PointerEvent) -> List<Command> {
  is_second = @is_bystander(event)
  @on_map.press(event)
  if is_second or @on_map.count() > 1 {
    @holder = none
    return [:pinch]
  }

  // The middle button only pans.
  if event.button == middle_button { return [] }
  if @last_click is some(click) and click.is_doubled_by(event) { return [] }

  @holder = event.id
  [:point(vec2(event.x, event.y)), :press(tool)]
}

fn Hands.move(edit self, event: PointerEvent) -> List<Command> {
  var commands = List<Command>()
  if @on_map.move(event) is some(motion) { commands.push(:move_map(motion)) }
  is_aiming = if @holder is some(id) { id == event.id } else { @on_map.count() <= 1 }
  if is_aiming { commands.push(:point(vec2(event.x, event.y))) }
  commands
}

fn Hands.lift(edit self, event: PointerEvent) -> List<Command> {
  @on_map.lift(event)
  if @is_bystander(event) { return [] }

  @holder = none
  [:lift]
}
