import test_tabs { BrowserTab, TestColor, css, open_blank_tab, open_tab, wait }
import ./rules/crew { Member }
import ./rules/game { Game }

with test_tabs

// In this window, a pixel is four meters while the whole map shows.
fn open_river() -> BrowserTab {
  tab = open_blank_tab()
  tab.add_gpu()
  tab.resize(800, 560)
  tab.set_frame_rate(4)
  tab.visit("/")
  look(tab)
  tab
}

// Drawing in software is slow, so the page only draws when a test is about to look.
fn look(tab: BrowserTab) {
  tab.set_gpu_drawing(true)
  wait(500ms)
}

fn pass_time(tab: BrowserTab, time: Duration) {
  tab.set_gpu_drawing(false)
  wait(time)
}

// The color at a place on the map, in meters.
fn color_at(tab: BrowserTab, x: F64, y: F64) -> TestColor {
  tab.color_at(css("canvas"), x / 4, y / 4 + 100)
}

// Looks along the middle of one row of the window.
fn any_along(tab: BrowserTab, y: F64, is_wanted: fn(TestColor) -> Bool) -> Bool {
  for x in 320..380 by 3 {
    if is_wanted(tab.color_at(css("canvas"), F64(x), y)) { return true }
  }

  false
}

fn is_water(color: TestColor) -> Bool { color.b > color.r + 30 and color.g > color.r + 25 }
fn is_green(color: TestColor) -> Bool { color.g > color.r and color.g > color.b + 25 }
fn is_foam(color: TestColor) -> Bool { min(color.r, min(color.g, color.b)) > 215 }
fn is_sand(color: TestColor) -> Bool { color.r > color.g > color.b + 15 and color.r > 170 }

// Whether a color is nearer to this surfer's than to any other's, and isn't far from it.
fn is_colored(color: TestColor, member: Member) -> Bool {
  Member.all.min_by(other => difference(color, other.color)) == member
    and difference(color, member.color) < 170
}

fn difference(color: TestColor, hex: u32) -> Int {
  (color.r - Int(hex >> 16)).abs()
    + (color.g - Int((hex >> 8) & 255)).abs()
    + (color.b - Int(hex & 255)).abs()
}

test "the sea, the river, a sandbank and the fields are where the chart puts them" {
  set_time_limit(120s)
  tab = open_river()
  expect is_water(color_at(tab, 100, 720)) and is_water(color_at(tab, 2900, 640))
  expect color_at(tab, 100, 720).g < color_at(tab, 2900, 640).g - 15
  expect is_sand(color_at(tab, 1060, 585))
  expect is_green(color_at(tab, 1450, 1000))
}

test "each surfer waits in the lineup, on a board of their own color" {
  set_time_limit(120s)
  tab = open_river()
  for index, surfer in Game(:sabrina).crew.surfers {
    (x, y) = (surfer.place.x, surfer.place.y)
    expect [(0.0, 8.0), (0.0, -8.0), (-8.0, 8.0), (-8.0, -8.0), (24.0, 0.0)].any(
      ((dx, dy)) => is_colored(color_at(tab, x + dx, y + dy), Member.all[index])
    )
  }
}

test "the bore is a line of white water, which the camera follows" {
  set_time_limit(240s)
  tab = open_river()
  expect not any_along(tab, 230, is_foam)
  pass_time(tab, 21s)
  look(tab)
  expect any_along(tab, 230, is_foam)
}

test "a browser with no GPU is told so" {
  tab = open_tab("/")
  wait(100ms)
  expect tab.is_visible("This page needs WebGPU.")
}
