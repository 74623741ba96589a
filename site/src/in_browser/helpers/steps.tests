// What a test can do to the page. A pixel is a point of the window, whatever is there, and meters
// are a place on the map, while the whole of it shows.
import test_tabs { BrowserTab, becomes_true, css, open_blank_tab, role, wait }
import vectors { Vec2 }
import ../../rules/grid { Place }
import ./course { overview }
import ./readings { is_untouched, phase }

// The page has had its first frames, so its panels are there. A frame comes every 250 ms, and none
// is drawn until a test takes a `look`.
pub fn open_page(width: Int = 1280, height: Int = 720, has_touch: Bool = false) -> BrowserTab {
  tab = open_blank_tab()
  if has_touch { tab.add_touch_screen() }
  tab.add_gpu()
  tab.resize(width, height)
  tab.set_frame_rate(4)
  tab.set_gpu_drawing(false)
  tab.visit("/")
  wait(500ms)
  tab
}

// ## The pointer

pub fn point_at_pixel(tab: BrowserTab, pixel: Vec2<F64>) {
  tab.point_at(css("body"), pixel.x, pixel.y)
}

pub fn point_at_meters(tab: BrowserTab, place: Place) {
  point_at_pixel(tab, overview(tab).pixel_of(place))
}

pub fn put_finger(tab: BrowserTab, pixel: Vec2<F64>, finger: Int = 1) {
  tab.finger_down(css("body"), pixel.x, pixel.y, finger: finger)
}

pub fn slide_finger(tab: BrowserTab, pixel: Vec2<F64>, finger: Int = 1) {
  tab.finger_move(css("body"), pixel.x, pixel.y, finger: finger)
}

// A test can't drag with the right button, so that only clicks where the drag would begin.
pub type Press = mouse | shifted | right_button | finger

// The whole drag comes between two frames, and then the page has a frame.
pub fn drag_pixels(tab: BrowserTab, from: Vec2<F64>, to: Vec2<F64>, press: Press = :mouse) {
  if press is :shifted { tab.key_down("shift") }
  match press {
    :mouse | :shifted => {
      point_at_pixel(tab, from)
      tab.pointer_down()
      point_at_pixel(tab, to)
      tab.pointer_up()
    }
    :right_button => {
      point_at_pixel(tab, from)
      tab.right_click(css("body"))
    }
    :finger => {
      put_finger(tab, from)
      slide_finger(tab, to)
      tab.finger_up()
    }
  }

  if press is :shifted { tab.key_up("shift") }
  wait(250ms)
}

pub fn drag_meters(tab: BrowserTab, from: Place, to: Place) {
  map = overview(tab)
  drag_pixels(tab, map.pixel_of(from), map.pixel_of(to))
}

pub fn click_pixel(tab: BrowserTab, pixel: Vec2<F64>, press: Press = :mouse) {
  drag_pixels(tab, pixel, pixel, press: press)
}

// This is far enough for the map to lie under every panel.
pub fn zoom_in(tab: BrowserTab) {
  for _ in 0..12 { tab.scroll_by(css("canvas"), 0, -120) }
}

// ## The keys and the buttons

// The keys, such as "p h", all come before the next frame.
pub fn press_keys(tab: BrowserTab, names: Str) {
  for name in names.words() { tab.press(name) }
  wait(250ms)
}

// Presses Tab until this button has the focus, and then Enter.
pub fn click_by_keys(tab: BrowserTab, name: Str) {
  control = role(:button, name)
  for _ in 0..20 {
    if not tab.is_focused(control) { tab.press("tab") }
  }

  expect tab.is_focused(control)
  press_keys(tab, "enter")
}

pub fn undo(tab: BrowserTab) {
  tab.click("Undo")
  wait(250ms)
}

// Expects that there's just one change to undo, and undoes it.
pub fn undo_only_change(tab: BrowserTab) {
  expect not is_untouched(tab)
  undo(tab)
  expect is_untouched(tab)
}

// Lets the sea in, and waits until it has gone out again.
pub fn hurry_tide(tab: BrowserTab) {
  tab.click("Let the sea in")
  wait(250ms)
  tab.click("Hurry")
  expect becomes_true(1m, () => phase(tab).ends_with("low water"))
}

// Opens the logbook, and leaves it open.
pub fn pick_tide(tab: BrowserTab, number: Int) {
  tab.click(role(:button, "Logbook"))
  tab.click("Tide {number}")
  wait(250ms)
}
