// What the side view, the surfers and the tide make of a dam, and of the pits that its mud came
// from.
import test_tabs { BrowserTab, css, wait }
import vectors { Vec2, vec2 }
import ../rules/game { Game }
import ./helpers/course { expect_course_is_drawn }
import ./helpers/readings { barge, heading, phase }
import ./helpers/steps { drag_pixels, open_page, point_at_pixel, press_keys }

with test_tabs

// The bed's height in the side view, this many meters from the sea.
fn bed_shown_at(tab: BrowserTab, meters: Int) -> F64? {
  points = try tab.attribute(css(".side-view .bed"), "points")
  y = try points.words().list().filter_map(point => point.strip_prefix("{meters / 10},")).first()
  (38 - try y.to_float()) / 9
}

test "the side view shows a dam, wherever its mud was dug" {
  set_time_limit(15m)
  trench_x = each(520.0, 600.0)
  tab = open_page()
  expect bed_shown_at(tab, 1400) is some(height) and height < 0
  drag_pixels(tab, vec2(trench_x, 552.0), vec2(trench_x + 160, 552.0))
  press_keys(tab, "2")
  drag_pixels(tab, vec2(560.0, 250.0), vec2(560.0, 430.0))
  expect bed_shown_at(tab, 1400) == 5
}

// This is one of README.md's limits.
test "the side view follows a creek past a dam" {
  set_time_limit(15m)
  tab = open_page()
  drag_pixels(tab, vec2(520, 552), vec2(680, 552))
  press_keys(tab, "2")
  drag_pixels(tab, vec2(1000, 350), vec2(1000, 420))
  expect bed_shown_at(tab, 2500) is some(height) and -0.6 < height < -0.4
}

// The headings in turn, until the tide has gone out. All the counts of riders are given as one.
fn commentary(tab: BrowserTab) -> List<Text> {
  var said = List<Text>()
  for _ in 0..400 {
    if phase(tab).ends_with("low water") { break }
    now = heading(tab)
    line: Text = if now.ends_with(" riding the bore.") and now[0].is_digit() {
      "(riders)"
    } else {
      now
    }

    if said.last() != line { said.push(line) }
    wait(250ms)
  }

  said
}

test "the heading follows a tide into a dam, and the logbook gives its rides and the mud moved" {
  set_time_limit(15m)
  tab = open_page()
  drag_pixels(tab, vec2(520, 552), vec2(680, 552))
  expect barge(tab) == "Barge: 145,375 m³"
  press_keys(tab, "2")
  drag_pixels(tab, vec2(560, 250), vec2(560, 430))
  press_keys(tab, "s")
  expect commentary(tab) == [
    "The sea is coming in. Watch the front steepen.",
    "(riders)",
    "The wave has gone on without them.",
    "The tide is going out.",
  ]

  tab.click("Logbook")
  expect tab.texts(css("td")) == ["1 Record", "2,947", "517", "Sol", "0", "145,374"]
}

test "behind a dam, the surfers wait in the river and not in a pond" {
  set_time_limit(15m)
  dam: List<Vec2<F64>> = each(
    [vec2(300.0, 220.0), vec2(300.0, 540.0)],
    [vec2(280.0, 92.0), vec2(280.0, 64.0), vec2(280.0, 656.0)],
  )
  tab = open_page()
  tab.type("Reach", "110")
  point_at_pixel(tab, vec2(340.0, 116.0))
  tab.pointer_down()
  wait(1.5s)
  tab.pointer_up()
  drag_pixels(tab, vec2(600.0, 592.0), vec2(760.0, 592.0))

  press_keys(tab, "2")
  tab.type("Reach", "25")
  point_at_pixel(tab, dam[0])
  tab.pointer_down()
  for pixel in dam[1..] {
    point_at_pixel(tab, pixel)
    wait(250ms)
  }

  tab.pointer_up()
  wait(5s)
  expect [700, 740].any(meters => bed_shown_at(tab, meters) is some(height) and height > 2)
  expect_course_is_drawn(tab, Game(:sabrina))
}
