// What a test can see in the picture.
import test_tabs { BrowserTab, TestColor, css, wait }
import vectors { Vec2, vec2 }
import ../../rules/crew { Member }

// Drawing in software is slow, so the page only draws when a test is about to look.
pub fn look(tab: BrowserTab) {
  tab.set_gpu_drawing(true)
  wait(500ms)
  tab.set_gpu_drawing(false)
}

pub fn color_at_pixel(tab: BrowserTab, pixel: Vec2<F64>) -> TestColor {
  tab.color_at(css("canvas"), pixel.x, pixel.y)
}

// The color at a place on the map, in a window of 800 by 800 that shows the whole of it.
pub fn color_at_meters(tab: BrowserTab, x: F64, y: F64) -> TestColor {
  color_at_pixel(tab, vec2(x / 4, y / 4 + 220))
}

// The colors in a square, out to this many pixels from its middle.
pub fn colors_around(tab: BrowserTab, pixel: Vec2<F64>, spread: Int) -> List<TestColor> {
  side = 2 * spread + 1
  offsets = List.filled_by(side * side, k => vec2(F64(k % side - spread), F64(k / side - spread)))
  offsets.map(offset => color_at_pixel(tab, pixel + offset))
}

pub fn is_water(color: TestColor) -> Bool { color.b > color.r + 30 and color.g > color.r + 25 }

pub fn is_green(color: TestColor) -> Bool { color.g > color.r and color.g > color.b + 25 }

pub fn is_foam(color: TestColor) -> Bool { min(color.r, min(color.g, color.b)) > 215 }

pub fn is_sand(color: TestColor) -> Bool { color.r > color.g > color.b + 15 and color.r > 170 }

fn is_red(color: TestColor) -> Bool { color.r > 220 and color.g < 120 }

// The pole is 29 pixels tall, and the pennant flies to the right of its top half.
pub fn is_flag_upright(tab: BrowserTab, foot: Vec2<F64>) -> Bool {
  pole = List.filled_by(9, k => colors_around(tab, foot - vec2(0.0, F64(k) * 4), 1).any(is_foam))
  pole == List.filled_by(9, k => k * 4 <= 29)
    and colors_around(tab, foot + vec2(7.0, -22.0), 1).all(is_red)
}

// Whether a color is nearer to this surfer's than to any other's, and isn't far from it.
pub fn is_colored(color: TestColor, member: Member) -> Bool {
  Member.all.min_by(other => difference(color, other.color)) == member
    and difference(color, member.color) < 170
}

pub fn difference(color: TestColor, hex: u32) -> Int {
  (color.r - Int(hex >> 16)).abs()
    + (color.g - Int((hex >> 8) & 255)).abs()
    + (color.b - Int(hex & 255)).abs()
}

// While the whole map shows, the river is under 150 pixels wide in the middle of a window of
// 1280 by 720.
pub fn is_zoomed_in(tab: BrowserTab) -> Bool {
  look(tab)
  List.filled_by(72, k => color_at_pixel(tab, vec2(640, F64(k) * 10))).count(is_water) > 20
}
