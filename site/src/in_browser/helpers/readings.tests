// What a test can read from the page's words and boxes.
import test_tabs { BoundingBox, BrowserTab, css }
import vectors { Vec2, vec2 }

pub fn heading(tab: BrowserTab) -> Text { tab.texts(css(".heading p")).join("") }

pub fn phase(tab: BrowserTab) -> Text { tab.texts(css(".phase")).join("") }

pub fn barge(tab: BrowserTab) -> Text { tab.texts(css(".barge")).join("") }

pub const empty_barge = "Barge: 0 m³"

pub fn is_untouched(tab: BrowserTab) -> Bool {
  barge(tab) == empty_barge and tab.is_disabled("Undo")
}

pub fn chosen_tool(tab: BrowserTab) -> Text {
  tab.texts(css(".tools [aria-pressed=true]")).join(" ")
}

pub fn ride_lengths(tab: BrowserTab) -> List<Text> { tab.texts(css(".rides .meters")) }

// ## Boxes

pub fn middle(box: BoundingBox) -> Vec2<F64> { vec2(box.x + box.width / 2, box.y + box.height / 2) }

// A point by the middle of each side, this far inside it.
pub fn sides(box: BoundingBox, inset: F64) -> List<Vec2<F64>> {
  (x, y) = (box.width / 2 - inset, box.height / 2 - inset)
  [vec2(-x, 0.0), vec2(x, 0.0), vec2(0.0, -y), vec2(0.0, y)].map(offset => middle(box) + offset)
}

pub fn is_inside(box: BoundingBox, outer: BoundingBox) -> Bool {
  outer.x <= box.x
    and box.x + box.width <= outer.x + outer.width
    and outer.y <= box.y
    and box.y + box.height <= outer.y + outer.height
}
