// What the pointer does over the panels that cover the map.
import test_tabs { BrowserTab, css, wait }
import vectors { Vec2, vec2 }
import ./helpers/colors { colors_around, is_foam, is_zoomed_in, look }
import ./helpers/readings { barge, empty_barge, is_untouched, middle, phase, sides }
import ./helpers/steps {
  Press, click_pixel, drag_pixels, open_page, point_at_pixel, put_finger, undo_only_change, zoom_in,
}

with test_tabs

test "a press on the side view or the rides digs nothing, and the sea waits" {
  set_time_limit(15m)
  tab = open_page()
  (side_view, rides) = (tab.bounding_box(css(".side-view")), tab.bounding_box(css(".rides")))
  for panel in [side_view, rides] {
    click_pixel(tab, middle(panel))
    expect is_untouched(tab)
  }

  drag_pixels(tab, middle(rides), vec2(140, 500))
  expect is_untouched(tab)

  wait(10s)
  expect phase(tab) == "Tide 1, low water"
}

test "a tap on the heading of a zoomed-in phone digs nothing" {
  set_time_limit(15m)
  tab = open_page(390, 800)
  zoom_in(tab)
  put_finger(tab, vec2(60, 40))
  tab.finger_up()
  wait(250ms)
  expect is_untouched(tab)
}

test "a stroke goes on under a panel, and ends when it's let go there" {
  set_time_limit(15m)
  (x, y) = each((140.0, 640.0), (330.0, 655.0))  // These are on the rides and the toolbar.
  tab = open_page()
  point_at_pixel(tab, vec2(x, 500.0))
  tab.pointer_down()
  point_at_pixel(tab, vec2(x, y - 15))
  wait(250ms)
  on_the_way = barge(tab)
  point_at_pixel(tab, vec2(x, y))
  tab.pointer_up()
  wait(250ms)
  loaded = barge(tab)
  expect on_the_way != empty_barge and loaded != on_the_way

  point_at_pixel(tab, vec2(x, 400.0))
  wait(500ms)
  expect barge(tab) == loaded
  undo_only_change(tab)
}

// The ring is 45 m from the pointer, which is 18 pixels here.
fn has_ring(tab: BrowserTab, pixel: Vec2<F64>) -> Bool {
  look(tab)
  colors_around(tab, pixel + vec2(18.0, 0.0), 1).any(is_foam)
}

test "the ring only shows under a panel while a tool is held" {
  set_time_limit(15m)
  (tab, field, rides) = (open_page(), vec2(240.0, 540.0), vec2(240.0, 610.0))
  point_at_pixel(tab, rides)
  expect not has_ring(tab, rides)
  point_at_pixel(tab, field)
  expect has_ring(tab, field)

  tab.click("Dump")
  point_at_pixel(tab, field)
  tab.pointer_down()
  point_at_pixel(tab, rides)
  expect has_ring(tab, rides)
  tab.pointer_up()
  expect not has_ring(tab, rides)
}

// A test's wheel goes straight to the element that it names. So it's `point_at` that checks the way
// there, since it fails if a panel would take the pointer from the canvas.
test "the wheel zooms over the heading, the rides and the side view" {
  set_time_limit(15m)
  tab = open_page()
  for panel in [".heading", ".rides", ".side-view"] {
    over = middle(tab.bounding_box(css(panel)))
    tab.point_at(css("canvas"), over.x, over.y)
    tab.scroll_by(css("canvas"), 0, -120)
  }

  expect is_zoomed_in(tab)
}

// The panels are found on the page, so that a new one is tried too. The map is zoomed in until it
// lies under them all, and the barge is part full, so that either tool would show.
test "no press just inside a panel moves any mud, and every press just outside one does" {
  set_time_limit(1h)
  (width, height) = each((1280, 720), (390, 800))
  (tab, center) = (open_page(width, height), vec2(F64(width), F64(height)) / 2.0)
  zoom_in(tab)
  drag_pixels(tab, center, center + 40.0)
  (loaded, boxes) = (barge(tab), tab.bounding_boxes(css(".panel")))
  expect loaded != empty_barge and boxes.size >= 3

  for box in boxes {
    for side, pixel in sides(box, -2) {
      click_pixel(tab, pixel, press: Press.all[side])
      expect barge(tab) != loaded
      tab.click("Undo")
    }
  }

  for box in boxes {
    for side, pixel in sides(box, 2) {
      drag_pixels(tab, pixel, center, press: Press.all[side])
      expect barge(tab) == loaded
    }
  }

  undo_only_change(tab)
}
