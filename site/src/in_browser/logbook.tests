// The logbook, and its two buttons.
import test_tabs { BrowserTab, becomes_true, css, role, wait }
import vectors { vec2 }
import ../rules/crew { Member }
import ../rules/game { Game }
import ../rules/logbook { Entry }
import ./helpers/colors { color_at_pixel, is_flag_upright, look }
import ./helpers/course { first_tide, overview, windows_that_hide_course }
import ./helpers/readings { barge, empty_barge, heading, is_inside, phase, ride_lengths }
import ./helpers/steps {
  click_by_keys, drag_meters, hurry_tide, open_page, pick_tide, press_keys, undo, zoom_in,
}

with test_tabs

fn tide_cells(tab: BrowserTab) -> List<Text> { tab.texts(css("td:first-child")) }

// Tide 1 runs up the untouched Sabrina, and tide 2 into a dam that's 1,400 m from the sea. The
// controls are larger on a touch screen, and so harder to fit.
fn open_after_two_tides() -> BrowserTab {
  tab = open_page(has_touch: true)
  press_keys(tab, "f")
  hurry_tide(tab)
  tab.click("Dredge")
  drag_meters(tab, vec2(1200.0, 1150.0), vec2(2200.0, 1150.0))
  tab.click("Dump")
  drag_meters(tab, vec2(1400.0, 500.0), vec2(1400.0, 820.0))
  drag_meters(tab, vec2(1000.0, 230.0), vec2(3000.0, 230.0))
  hurry_tide(tab)
  tab
}

// A ground has 46,080 cells of four bytes each, so even one more copy of it would show.
test "a tide over unchanged ground is marked, and takes little more memory than its tracks" {
  set_time_limit(30m)
  tab = open_page(400, 400)
  hurry_tide(tab)
  before = tab.memory()
  hurry_tide(tab)
  expect tab.memory() - before < 150_000

  tab.click("Logbook")
  expect tide_cells(tab) == ["2 Same ground as tide 1", "1 Record"]
}

// ## Picking a tide

fn picked_rides(tab: BrowserTab) -> Text { tab.texts(css(".picked li span")).join(" ") }

const first_rides =
  "Mara 1,173 m Hit the bank Idris 1,215 m Hit the bank Yuki 1,253 m Hit the bank "
    + "Tomas 1,266 m Hit the bank Nia 1,257 m Hit the bank Sol 1,184 m Hit the bank"

test "an old tide can be picked on a phone, and its ground used by the keyboard alone" {
  set_time_limit(30m)
  tab = open_after_two_tides()
  for (width, height) in [(320, 568), (390, 800)] {
    tab.resize(width, height)
    pick_tide(tab, 1)
    sheet = tab.bounding_box(css("dialog"))
    expect picked_rides(tab) == first_rides and is_inside(sheet, tab.bounding_box(css("canvas")))
    expect tab.bounding_boxes(css(".picked :is(span, button)")).all(box => is_inside(box, sheet))
    expect not ["dialog", ".tides", ".picked"].any(part => tab.overflows_horizontally(css(part)))
    tab.click("Close")
    wait(250ms)
  }

  tab.resize(1280, 720)
  wait(250ms)
  tab.click("Dredge")
  drag_meters(tab, vec2(1300.0, 1000.0), vec2(1600.0, 1000.0))
  loaded = barge(tab)
  tab.focus(css("canvas"))
  click_by_keys(tab, "Logbook")
  expect tide_cells(tab) == ["2", "1 Record"] and picked_rides(tab) == ""
  click_by_keys(tab, "Tide 2")
  expect tab.texts(css(".picked .meters")) == ride_lengths(tab) and picked_rides(tab) != first_rides
  click_by_keys(tab, "Tide 1")
  expect picked_rides(tab) == first_rides and tab.is_focused(css(".picked"))

  click_by_keys(tab, "Use this ground")
  expect tab.count(css("dialog")) == 0 and phase(tab) == "Tide 3, low water"
  expect barge(tab) == empty_barge and barge(tab) != loaded
  pick_tide(tab, 1)
  expect tab.is_disabled("Use this ground") and tab.is_enabled("Show on map")
  tab.click("Close")
  undo(tab)
  expect barge(tab) == loaded

  undo(tab)
  press_keys(tab, "s")
  pick_tide(tab, 1)
  expect phase(tab) == "Tide 3, flood" and picked_rides(tab) == first_rides
  expect tab.is_disabled("Use this ground") and tab.is_disabled("Show on map")
}

// In a wide list, the header stays at the top and may lie over a row. `point_at` fails if it does.
fn expect_picked_in_sight(tab: BrowserTab, number: Int) {
  marked_number = css(".tides [aria-current=true]")
  (box, list) = (tab.bounding_box(marked_number), tab.bounding_box(css(".tides")))
  expect tab.texts(marked_number) == ["{number}"]
  expect is_inside(box, list) and is_inside(box, tab.bounding_box(css("dialog")))
  tab.point_at(marked_number, box.width / 2, box.height / 2)
  expect tab.texts(css(".picked h3")) == ["The rides of tide {number}"]
}

fn expect_rides_in_sight(tab: BrowserTab) {
  (boxes, sheet) =
    (tab.bounding_boxes(css(".picked :is(li, button)")), tab.bounding_box(css("dialog")))
  expect boxes.size == 6 + 2 and boxes.all(box => is_inside(box, sheet))
  expect is_inside(sheet, tab.bounding_box(css("canvas")))
}

test "a picked tide's number stays in sight on a phone, as the list shrinks, grows or turns" {
  set_time_limit(40m)
  tab = open_page(320, 568, has_touch: true)
  for _ in 0..4 { hurry_tide(tab) }
  for (width, height, scroll, number) in [(320, 568, 0.0, 3), (390, 800, 2000.0, 1)] {
    tab.resize(width, height)
    tab.tap(role(:button, "Logbook"))
    tab.scroll_by(css(".tides"), 0, scroll)
    wait(250ms)
    tab.tap("Tide {number}")
    wait(500ms)
    expect_picked_in_sight(tab, number)
    expect_rides_in_sight(tab)

    tab.resize(height, width)
    wait(500ms)
    expect_picked_in_sight(tab, number)
    tab.click("Close")
    wait(250ms)
  }

  tab.resize(320, 568)
  press_keys(tab, "s h")
  pick_tide(tab, 4)
  expect becomes_true(1m, () => phase(tab) == "Tide 6, low water")
  wait(500ms)
  expect_picked_in_sight(tab, 4)
}

// ## Showing a tide

// How many of thirty points on a track are drawn, in the water beyond the dam, and whether the flag
// is where that tide reached.
fn traces_of(tab: BrowserTab, entry: Entry) -> (Int, Bool) {
  look(tab)
  map = overview(tab)
  pixels = entry.tracks[Int(Member.sol)][80..110].map(place => map.pixel_of(place))
  drawn = pixels.count(at => color_at_pixel(tab, at).r > 100)
  (drawn, is_flag_upright(tab, map.pixel_of(entry.furthest else panic("nobody rode"))))
}

fn show_tide(tab: BrowserTab, number: Int) {
  pick_tide(tab, number)
  tab.click("Show on map")
  wait(250ms)
}

test "a tide is shown on the map until all are asked for, with the course in sight on a phone" {
  set_time_limit(30m)
  (tab, first) = (open_after_two_tides(), first_tide(:sabrina))
  (advice, newest_lengths) = (heading(tab), ride_lengths(tab))
  (dashes, has_flag) = traces_of(tab, first)
  expect 8 <= dashes <= 22 and has_flag and not tab.is_visible("Show all tides")

  show_tide(tab, 2)
  expect traces_of(tab, first) == (0, false) and ride_lengths(tab) == newest_lengths
  tab.click("Show all tides")
  expect traces_of(tab, first) == (dashes, true) and heading(tab) == advice

  show_tide(tab, 1)
  expect tab.count(css("dialog")) == 0 and traces_of(tab, first) == (30, true)
  expect heading(tab) == "Showing tide 1: 7,348 m in all, 0 finished."
  expect ride_lengths(tab)[0] == "1,173 m"
  expect windows_that_hide_course(tab, Game(:sabrina)) == []

  // The map is zoomed in until it lies under the button.
  for (width, height) in [(320, 568), (390, 800)] {
    tab.resize(width, height)
    zoom_in(tab)
    show_tide(tab, 1)
    tab.tap("Show all tides")
    wait(500ms)
    expect heading(tab) == advice and barge(tab) == empty_barge
  }
}
