// The shortcuts, with Pause and Hurry, and the help that lists them.
import test_tabs { BrowserTab, becomes_true, css, wait }
import vectors { vec2 }
import ../page/keys
import ./helpers/colors { color_at_meters, is_water, look }
import ./helpers/readings { barge, empty_barge, is_inside, phase, ride_lengths }
import ./helpers/steps { drag_meters, open_page, press_keys }

with test_tabs

fn is_on(tab: BrowserTab, button: Str) -> Bool { tab.attribute(button, "aria-pressed") == "true" }

test "keys undo a stroke, the help opens, and another river can be chosen" {
  set_time_limit(15m)
  tab = open_page(800, 800)
  look(tab)
  expect tab.is_disabled("Undo") and not is_water(color_at_meters(tab, 2640, 980))
  drag_meters(tab, vec2(1300, 1000), vec2(1600, 1000))
  press_keys(tab, "control+z")
  expect barge(tab) == empty_barge

  tab.click("How to play")
  expect tab.is_visible("Undo a stroke")
  tab.click("Close")
  tab.type(css("select"), "The Serpent")
  look(tab)
  expect is_water(color_at_meters(tab, 2640, 980))
  press_keys(tab, "s")
  expect tab.is_visible("Tide 1, flood")
}

test "the help explains Restore, the endings and the two buttons, and opens at its top on a phone" {
  set_time_limit(15m)
  tab = open_page(320, 568)
  tab.click("How to play")
  expect tab.texts(css("dialog b")) == [
    "Restore", "No ride", "Finished", "Hit the bank", "Wave faded", "Show on map",
    "Use this ground",
  ]
  expect is_inside(tab.bounding_box(css("dialog h2")), tab.bounding_box(css("dialog")))
}

// ## Pause and Hurry

test "S during a tide leaves it paused, or hurried" {
  set_time_limit(15m)
  tab = open_page()
  press_keys(tab, "s")
  wait(18s)
  press_keys(tab, "p")
  lengths = ride_lengths(tab)
  press_keys(tab, "s")
  wait(2s)
  expect is_on(tab, "Pause") and ride_lengths(tab) == lengths

  press_keys(tab, "p h")
  press_keys(tab, "s")
  expect is_on(tab, "Hurry") and ride_lengths(tab) != lengths
}

test "a tide that the player starts is neither paused nor hurried" {
  set_time_limit(15m)
  tab = open_page()
  press_keys(tab, "p h")
  press_keys(tab, "s")
  expect phase(tab) == "Tide 1, flood" and not is_on(tab, "Pause") and not is_on(tab, "Hurry")
}

test "keys that come within one frame act in the order that they were pressed" {
  set_time_limit(15m)
  tab = open_page()
  press_keys(tab, "h s p s")
  expect phase(tab) == "Tide 1, flood" and is_on(tab, "Pause") and not is_on(tab, "Hurry")
}

// ## Held keys

test "a held key turns Pause, Hurry or Follow just once" {
  set_time_limit(15m)
  tab = open_page()
  press_keys(tab, "s")
  for (letter, button, wanted) in [
    ("p", "Pause", true), ("h", "Hurry", true), ("f", "Follow", false),
  ] {
    tab.key_down(letter)
    for _ in 0..3 {
      tab.key_repeat(letter)
      wait(250ms)
      expect is_on(tab, button) == wanted
    }

    tab.key_up(letter)
  }
}

test "a held S starts just one tide" {
  set_time_limit(15m)
  tab = open_page()
  tab.key_down("s")
  wait(250ms)
  tab.click("Hurry")
  expect becomes_true(1m, () => phase(tab) == "Tide 2, low water")
  tab.key_repeat("s")
  wait(250ms)
  expect phase(tab) == "Tide 2, low water"

  tab.key_up("s")
  press_keys(tab, "s")
  expect phase(tab) == "Tide 2, flood"
}

fn state_of_controls(tab: BrowserTab) -> (Text, List<Text>) {
  (phase(tab), tab.texts(css("[aria-pressed=true]")))
}

// The keys go down while the help is open, which keeps them from the shortcuts. So the page only
// hears them repeat. They come from the page's own list, so that a new one is tried too.
test "no shortcut but Undo does anything when its key repeats" {
  set_time_limit(15m)
  tab = open_page(800, 800)
  shortcuts = keys.commands.filter(command => command.id is not :undo)
  for button in ["Dredge", "Dump", "Restore", "Let the sea in"] {
    tab.click(button)
    tab.click("How to play")
    for command in shortcuts { tab.key_down(command.keys) }
    tab.click("Close")
    wait(250ms)
    before = state_of_controls(tab)
    for command in shortcuts {
      tab.key_repeat(command.keys)
      wait(250ms)
      expect state_of_controls(tab) == before
      tab.key_up(command.keys)
    }
  }
}
