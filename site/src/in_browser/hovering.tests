// A stroke follows only the pointer that began it, whatever a hovering mouse does meanwhile.
import test_tabs { BrowserTab, css, wait }
import vectors { Vec2, vec2 }
import ./helpers/readings { barge, empty_barge, middle }
import ./helpers/steps { click_pixel, open_page, point_at_pixel, press_keys, put_finger, undo }

with test_tabs

const near_field = vec2(560.0, 492.0)
const far_field = vec2(1040.0, 152.0)

// A finger rests on one field for half a second, and the mouse begins on the other.
fn rest_finger(tab: BrowserTab, meanwhile: fn()) {
  point_at_pixel(tab, far_field)
  put_finger(tab, near_field)
  wait(250ms)
  meanwhile()
  wait(250ms)
  tab.finger_up()
  wait(250ms)
}

test "a resting finger digs the same pit, whether the mouse lies still, moves or leaves the map" {
  set_time_limit(15m)
  tab = open_page(has_touch: true)
  toolbar = middle(tab.bounding_box(css(".barge")))
  mouse_moves: List<List<Vec2<F64>>> = [[], [far_field + vec2(1.0, 0.0)], [toolbar]]
  loads = mouse_moves.map(path => {
    rest_finger(tab, () => {
      for pixel in path { point_at_pixel(tab, pixel) }
    })

    loaded = barge(tab)
    undo(tab)
    loaded
  })

  expect loads == List<Text>.filled(3, "Barge: 18,191 m³")
}

test "a finger's Restore leaves the pit that the mouse is hovering over" {
  set_time_limit(15m)
  tab = open_page(has_touch: true)
  click_pixel(tab, far_field)
  far_load = barge(tab)
  click_pixel(tab, near_field)
  expect barge(tab) != far_load

  press_keys(tab, "3")
  tab.type("Reach", "110")
  rest_finger(tab, () => point_at_pixel(tab, far_field + vec2(1.0, 0.0)))
  expect barge(tab) == far_load and far_load != empty_barge
}
