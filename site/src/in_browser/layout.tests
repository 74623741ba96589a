// Whether the course and the tools are in sight, in windows of every shape.
import test_tabs { becomes_true, css, role, wait }
import vectors { vec2 }
import ../rules/game { Game }
import ../rules/rivers { River }
import ./helpers/colors { colors_around, is_green, is_water, look }
import ./helpers/course {
  expect_course_is_drawn, is_course_hidden, overview, windows_that_hide_course,
}
import ./helpers/readings { chosen_tool, heading, is_inside, is_untouched, phase }
import ./helpers/steps { drag_meters, open_page, put_finger, undo, zoom_in }

with test_tabs

test "on a phone the river runs up the screen, and the wheel zooms" {
  set_time_limit(15m)
  tab = open_page(360, 800)
  look(tab)
  map = css("canvas")
  expect is_water(tab.color_at(map, 180, 760)) and is_water(tab.color_at(map, 163, 191))
  expect is_green(tab.color_at(map, 300, 300))
  toolbar = tab.bounding_box(css(".toolbar"))
  expect toolbar.x >= 0 and toolbar.x + toolbar.width <= 360

  expect not is_water(tab.color_at(map, 20, 400))
  zoom_in(tab)
  look(tab)
  expect is_water(tab.color_at(map, 20, 400))
}

test "a phone shows the finish line, and a finger digs where it's put" {
  set_time_limit(15m)
  (width, height) = each((390, 800), (360, 640), (800, 390))
  tab = open_page(width, height)
  expect_course_is_drawn(tab, Game(:sabrina))
  expect not is_course_hidden(tab, Game(:sabrina))

  // The heading changes as the barge fills, and the map mustn't slide under the finger.
  field = overview(tab).pixel_of(vec2(2800.0, 300.0))
  expect not colors_around(tab, field, 2).any(is_water)
  put_finger(tab, field)
  wait(1s)
  tab.finger_up()
  wait(3s)
  look(tab)
  expect colors_around(tab, field, 2).all(is_water)
  for offset in [vec2(12.0, 0.0), vec2(-12.0, 0.0), vec2(0.0, 12.0), vec2(0.0, -12.0)] {
    expect not colors_around(tab, field + offset, 1).any(is_water)
  }
}

test "no panel hides the finish or the lineup, in any window and at any stage of a tide" {
  set_time_limit(40m)
  river = each(River.all)
  (tab, untouched) = (open_page(800, 800), Game(river))
  tab.type(css("select"), "The {river.title}")
  wait(250ms)
  expect windows_that_hide_course(tab, untouched) == []

  tab.resize(800, 800)
  drag_meters(tab, vec2(2800, 200), vec2(2900, 200))
  expect heading(tab).starts_with("That mud has to go somewhere.")
  expect windows_that_hide_course(tab, untouched) == []

  undo(tab)
  tab.click("Let the sea in")
  wait(250ms)
  expect phase(tab) == "Tide 1, flood" and windows_that_hide_course(tab, untouched) == []

  tab.click("Hurry")
  expect becomes_true(1m, () => phase(tab) == "Tide 2, low water")
  expect heading(tab).ends_with(river.advice) and windows_that_hide_course(tab, untouched) == []

  tab.resize(360, 640)
  expect_course_is_drawn(tab, untouched)
}

test "each tool is named and easy to tap on a phone, with the course in sight" {
  set_time_limit(15m)
  (width, height) = each((320, 568), (390, 800))
  tab = open_page(width, height, has_touch: true)
  for name in ["Restore", "Dump", "Dredge"] {
    tab.tap(name)
    wait(250ms)
    box = tab.bounding_box(role(:button, name))
    expect chosen_tool(tab) == name and box.width >= 44 and box.height >= 44
    expect is_inside(box, tab.bounding_box(css("canvas")))
    expect not tab.overflows_horizontally(css("html, .hud, .toolbar, .tools, .tools button"))
    expect not is_course_hidden(tab, Game(:sabrina)) and is_untouched(tab)
  }
}

// In each of these, the toolbar only just leaves the course in sight, so a larger one would show.
test "the course is in sight in short and nearly square windows" {
  set_time_limit(15m)
  (has_touch, windows) = each(
    (true, [(440, 300), (568, 320), (720, 280), (760, 601)]),
    (false, [(320, 320), (360, 320), (375, 280), (701, 601)]),
  )
  tab = open_page(800, 800, has_touch: has_touch)
  expect windows.filter(((width, height)) => {
    tab.resize(width, height)
    wait(500ms)
    is_course_hidden(tab, Game(:sabrina))
  }) == []
}
