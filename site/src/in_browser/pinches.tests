// Two fingers, on the map and on the panels.
import test_tabs { BrowserTab, css, wait }
import vectors { Vec2, vec2 }
import ./helpers/colors { is_zoomed_in }
import ./helpers/readings { barge, empty_barge, is_untouched, middle, sides }
import ./helpers/steps {
  click_pixel, drag_meters, open_page, put_finger, slide_finger, undo, undo_only_change,
}

with test_tabs

// ## Both on the map

test "two fingers dig nothing, even if they're lifted without moving" {
  set_time_limit(15m)
  tab = open_page(800, 800)
  put_finger(tab, vec2(325, 470))
  wait(250ms)
  put_finger(tab, vec2(400, 470), finger: 2)
  wait(500ms)
  tab.finger_up(finger: 2)
  tab.finger_up()
  wait(250ms)
  expect is_untouched(tab)
}

test "Undo takes back just the bank after two fingers have pinched" {
  set_time_limit(15m)
  tab = open_page(800, 800)
  drag_meters(tab, vec2(1300, 1000), vec2(1600, 1000))
  loaded = barge(tab)
  tab.click("Dump")
  drag_meters(tab, vec2(2000, 200), vec2(2900, 200))

  put_finger(tab, vec2(380, 400))
  wait(250ms)
  put_finger(tab, vec2(420, 400), finger: 2)
  slide_finger(tab, vec2(480, 400), finger: 2)
  tab.finger_up(finger: 2)
  tab.finger_up()
  wait(250ms)
  expect barge(tab) == empty_barge and barge(tab) != loaded

  undo(tab)
  expect barge(tab) == loaded
}

test "a channel isn't lost when a second finger brushes the screen" {
  set_time_limit(15m)
  tab = open_page(800, 800)
  put_finger(tab, vec2(325, 470))
  slide_finger(tab, vec2(400, 470))
  wait(250ms)
  loaded = barge(tab)
  put_finger(tab, vec2(700, 300), finger: 2)
  slide_finger(tab, vec2(401, 470))
  tab.finger_up(finger: 2)
  tab.finger_up()
  wait(250ms)
  expect barge(tab) == loaded and loaded != empty_barge
  undo_only_change(tab)
}

// ## One on a panel

test "a finger on the rides is half of a pinch, whichever lands first" {
  set_time_limit(15m)
  rides = (1, 140.0, 640.0)
  field = (2, 600.0, 500.0)
  landings = each([rides, field], [field, rides])
  tab = open_page()
  for (finger, x, y) in landings {
    put_finger(tab, vec2(x, y), finger: finger)
    wait(250ms)
  }

  slide_finger(tab, vec2(1100, 400), finger: 2)
  for (finger, _, _) in landings { tab.finger_up(finger: finger) }
  expect is_zoomed_in(tab) and is_untouched(tab)
}

// The finger on the map slides once both have landed.
fn pinch_from(tab: BrowserTab, panel: Vec2<F64>, is_map_first: Bool) {
  landings = [(panel, 1), (vec2(195.0, 520.0), 2)]
  for (pixel, finger) in if is_map_first { landings.reversed() } else { landings.list() } {
    put_finger(tab, pixel, finger: finger)
    wait(250ms)
  }

  slide_finger(tab, vec2(195, 460), finger: 2)
  for finger in [1, 2] { tab.finger_up(finger: finger) }
  wait(250ms)
}

test "a pinch with a finger on the barge's gauge or the menu's edge digs nothing" {
  set_time_limit(15m)
  tab = open_page(390, 800, has_touch: true)
  for panel in [
    middle(tab.bounding_box(css(".barge"))),
    sides(tab.bounding_box(css(".menu")), 2)[0],
  ] {
    for is_map_first in [false, true] {
      pinch_from(tab, panel, is_map_first)
      expect is_untouched(tab)
    }
  }

  click_pixel(tab, vec2(195.0, 520.0), press: :finger)
  undo_only_change(tab)
}

test "a line is kept when another finger lands on the barge's gauge, even within the same frame" {
  set_time_limit(15m)
  tab = open_page(390, 800, has_touch: true)
  for pause in [250ms, 0ms] {
    put_finger(tab, vec2(195.0, 520.0))
    slide_finger(tab, vec2(195, 440))
    wait(pause)
    put_finger(tab, middle(tab.bounding_box(css(".barge"))), finger: 2)
    for finger in [2, 1] { tab.finger_up(finger: finger) }
    wait(250ms)
    undo_only_change(tab)
  }
}

// The panels and controls are found on the page, so that a new one is tried too.
test "two fingers dig nothing, whatever the other one is on, and whichever lands first" {
  set_time_limit(30m)
  (tab, field) = (open_page(390, 800, has_touch: true), vec2(195.0, 400.0))
  rims = tab.bounding_boxes(css(".panel")).map(box => sides(box, 2)[0])
  buttons = tab.bounding_boxes(css("button, input, select")).map(middle)
  expect rims.size >= 3 and buttons.size >= 10

  for pixel in rims + buttons {
    for (first, second) in [(pixel, field), (field, pixel)] {
      put_finger(tab, first)
      put_finger(tab, second, finger: 2)
      wait(250ms)
      for finger in [1, 2] { tab.finger_up(finger: finger) }
      wait(250ms)
      expect is_untouched(tab)
    }
  }

  click_pixel(tab, field, press: :finger)
  undo_only_change(tab)
}
