// What the side view and the surfers make of a dam, and of the pits that its mud came from.
import test_tabs { BrowserTab, css, wait }
import vectors { Vec2, vec2 }
import ../rules/game { Game }
import ./helpers/course { expect_course_is_drawn }
import ./helpers/steps { drag_pixels, open_page, point_at_pixel, press_keys }

with test_tabs

// The bed's height in the side view, this many meters from the sea.
fn bed_shown_at(tab: BrowserTab, meters: Int) -> F64? {
  points = try tab.attribute(css(".side-view .bed"), "points")
  y = try points.words().list().filter_map(point => point.strip_prefix("{meters / 10},")).first()
  (38 - try y.to_float()) / 9
}

test "the side view shows a dam, wherever its mud was dug" {
  set_time_limit(15m)
  trench_x = each(520.0, 600.0)
  tab = open_page()
  expect bed_shown_at(tab, 1400) is some(height) and height < 0
  drag_pixels(tab, vec2(trench_x, 552.0), vec2(trench_x + 160, 552.0))
  press_keys(tab, "2")
  drag_pixels(tab, vec2(560.0, 250.0), vec2(560.0, 430.0))
  expect bed_shown_at(tab, 1400) == 5
}

test "behind a dam, the surfers wait in the river and not in a pond" {
  set_time_limit(15m)
  dam: List<Vec2<F64>> = each(
    [vec2(300.0, 220.0), vec2(300.0, 540.0)],
    [vec2(280.0, 92.0), vec2(280.0, 64.0), vec2(280.0, 656.0)],
  )
  tab = open_page()
  tab.type("Reach", "110")
  point_at_pixel(tab, vec2(340.0, 116.0))
  tab.pointer_down()
  wait(1.5s)
  tab.pointer_up()
  drag_pixels(tab, vec2(600.0, 592.0), vec2(760.0, 592.0))

  press_keys(tab, "2")
  tab.type("Reach", "25")
  point_at_pixel(tab, dam[0])
  tab.pointer_down()
  for pixel in dam[1..] {
    point_at_pixel(tab, pixel)
    wait(250ms)
  }

  tab.pointer_up()
  wait(5s)
  expect [700, 740].any(meters => bed_shown_at(tab, meters) is some(height) and height > 2)
  expect_course_is_drawn(tab, Game(:sabrina))
}
