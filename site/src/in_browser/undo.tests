// The Undo button, and its key.
import test_tabs { css, wait }
import vectors { vec2 }
import ./helpers/readings { barge, empty_barge, is_untouched }
import ./helpers/steps { drag_meters, open_page, undo }

with test_tabs

test "Undo passes over a stroke that was made with an empty barge" {
  set_time_limit(15m)
  tab = open_page(800, 800)
  drag_meters(tab, vec2(1300, 1000), vec2(1600, 1000))
  loaded = barge(tab)
  tab.click("Dump")
  drag_meters(tab, vec2(2000, 200), vec2(2900, 200))
  expect barge(tab) == empty_barge and barge(tab) != loaded
  drag_meters(tab, vec2(1700, 520), vec2(1800, 520))

  undo(tab)
  expect barge(tab) == loaded
  undo(tab)
  expect is_untouched(tab)
}

test "Undo stays off until some mud has moved" {
  set_time_limit(15m)
  tab = open_page(800, 800)
  tab.click("Put all the mud back")
  wait(250ms)
  expect tab.is_disabled("Undo")
  tab.click("Dump")
  drag_meters(tab, vec2(1700, 520), vec2(1800, 520))
  expect tab.is_disabled("Undo")
}

test "Undo is still there after a visit to another river" {
  set_time_limit(15m)
  tab = open_page(800, 800)
  drag_meters(tab, vec2(1300, 1000), vec2(1600, 1000))
  tab.type(css("select"), "The Serpent")
  wait(250ms)
  expect tab.is_disabled("Undo")

  tab.type(css("select"), "The Sabrina")
  wait(250ms)
  expect barge(tab) != empty_barge
  undo(tab)
  expect is_untouched(tab)
}

test "a held Undo key goes on taking strokes back" {
  set_time_limit(15m)
  tab = open_page(800, 800)
  drag_meters(tab, vec2(1300, 1000), vec2(1600, 1000))
  loaded = barge(tab)
  drag_meters(tab, vec2(2600, 300), vec2(2900, 300))
  for name in ["control", "z"] { tab.key_down(name) }
  wait(250ms)
  expect barge(tab) == loaded and not is_untouched(tab)
  tab.key_repeat("z")
  wait(250ms)
  expect is_untouched(tab)
}
