// The second half of a double click may land on the map, where a button has just been.
import test_tabs { BrowserTab, css, role, wait }
import vectors { Vec2, vec2 }
import ./helpers/readings { barge, empty_barge, is_untouched, middle }
import ./helpers/steps {
  Press, click_by_keys, click_pixel, drag_pixels, hurry_tide, open_page, pick_tide, point_at_pixel,
  press_keys, undo, undo_only_change, zoom_in,
}

with test_tabs

const open_field = vec2(560.0, 492.0)

// The second press lands on whatever is there once the first has done its work.
fn press_twice(tab: BrowserTab, button: Str, press: Press = :mouse) {
  pixel = middle(tab.bounding_box(role(:button, button)))
  if press is :finger { tab.tap(button) } else { tab.click(button) }
  wait(250ms)
  click_pixel(tab, pixel, press: press)
}

test "a double click or tap on a button that goes away digs nothing" {
  set_time_limit(30m)
  tab = open_page(has_touch: true)
  press_keys(tab, "f")
  hurry_tide(tab)
  click_pixel(tab, open_field)
  pick_tide(tab, 1)
  tab.double_click("Use this ground")
  wait(250ms)
  expect barge(tab) == empty_barge

  hurry_tide(tab)
  pick_tide(tab, 1)
  expect tab.texts(css("td"))[..2] == ["2 Same ground as tide 1", "7,348"]

  // The map is zoomed in until it lies under each button.
  tab.click("Close")
  zoom_in(tab)
  pick_tide(tab, 1)
  for button in ["Show on map", "Show all tides"] {
    press_twice(tab, button)
    expect barge(tab) == empty_barge and not tab.is_visible(button)
  }

  for (width, height, press) in [(1280, 720, Press.mouse), (390, 800, Press.finger)] {
    tab.resize(width, height)
    for sheet in ["Logbook", "How to play"] {
      tab.click(role(:button, sheet))
      tab.focus("Close")
      wait(1s)
      press_twice(tab, "Close", press: press)
      expect barge(tab) == empty_barge and tab.count(css("dialog")) == 0
    }
  }
}

// Returns where the button was.
fn close_logbook(tab: BrowserTab) -> Vec2<F64> {
  tab.click(role(:button, "Logbook"))
  pixel = middle(tab.bounding_box("Close"))
  tab.click("Close")
  pixel
}

test "a press digs if it's later than a click on a button or further away, or on the open map" {
  set_time_limit(15m)
  tab = open_page()
  spot = close_logbook(tab)
  wait(1s)
  click_pixel(tab, spot)
  undo_only_change(tab)

  field = close_logbook(tab) - vec2(100.0, 0.0)
  drag_pixels(tab, field, field - vec2(30.0, 0.0))
  undo_only_change(tab)

  point_at_pixel(tab, open_field)
  tab.double_click(css("body"))
  wait(250ms)
  undo(tab)
  undo_only_change(tab)
}

// The toolbar's rim is narrow, so the open map is within twenty pixels of its buttons.
test "a click on a button that's off holds back a press too, and a key on a button doesn't" {
  set_time_limit(15m)
  tab = open_page()
  zoom_in(tab)
  (button, toolbar) = (tab.bounding_box("Undo"), tab.bounding_box(css(".toolbar")))
  on_button = vec2(button.x + button.width / 2, button.y + 2)
  on_map = vec2(on_button.x, toolbar.y - 2)
  for pixel in [on_button, on_map] { click_pixel(tab, pixel) }
  expect is_untouched(tab)

  // The browser says that a key's click was in the window's corner.
  tab.press_in("Dredge", "enter")
  click_pixel(tab, vec2(2.0, 2.0))
  undo_only_change(tab)
}

// This is one of README.md's limits.
test "a double click outside a dialog closes it, and then digs" {
  set_time_limit(15m)
  tab = open_page()
  point_at_pixel(tab, vec2(700, 600))
  click_by_keys(tab, "Logbook")
  expect tab.count(css("dialog")) == 1
  for load in [empty_barge, "Barge: 747 m³"] {
    tab.pointer_down()
    tab.pointer_up()
    wait(250ms)
    expect tab.count(css("dialog")) == 0 and barge(tab) == load
  }
}
