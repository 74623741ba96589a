// How the page does without its GPU. The page's other tests are in in_browser/.
import test_tabs { open_tab, wait }
import vectors { vec2 }
import ./in_browser/helpers/colors { color_at_meters, is_water, look }
import ./in_browser/helpers/readings { barge }
import ./in_browser/helpers/steps { drag_meters, open_page, point_at_meters }

with test_tabs

test "a browser with no GPU is told so" {
  tab = open_tab("/")
  wait(100ms)
  expect tab.is_visible("This page needs WebGPU.")
}

test "the player's work outlasts the GPU" {
  set_time_limit(15m)
  tab = open_page(800, 800)
  look(tab)
  drag_meters(tab, vec2(1300, 1000), vec2(1600, 1000))
  wait(3s)
  tab.lose_gpu()
  wait(500ms)
  drag_meters(tab, vec2(2600, 300), vec2(2900, 300))
  wait(8s)
  look(tab)
  expect is_water(color_at_meters(tab, 1450, 1000)) and tab.is_disabled("Let the sea in")
  expect not is_water(color_at_meters(tab, 2750, 300))
}

test "a stroke that's let go while the GPU is away doesn't dig on afterward" {
  set_time_limit(15m)
  tab = open_page(800, 800)
  point_at_meters(tab, vec2(1300, 1000))
  tab.pointer_down()
  wait(250ms)
  tab.lose_gpu(missing_for: 1s)
  wait(500ms)
  tab.pointer_up()
  wait(3s)
  loaded = barge(tab)
  point_at_meters(tab, vec2(2600, 300))
  wait(500ms)
  expect barge(tab) == loaded and tab.is_enabled("Undo")
}
