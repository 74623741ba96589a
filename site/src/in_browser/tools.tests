// The three tools, as they're chosen and used on the page.
import test_tabs { BrowserTab, TestColor, wait }
import vectors { Vec2, vec2 }
import ./helpers/colors { color_at_meters, colors_around, is_foam, is_green, is_water, look }
import ./helpers/readings { barge, chosen_tool, empty_barge, heading, is_untouched, phase }
import ./helpers/steps {
  Press, click_pixel, drag_meters, drag_pixels, hurry_tide, open_page, point_at_pixel, press_keys,
  put_finger, undo,
}

with test_tabs

test "mud is dug from a field and dumped in the pool, and only then can the sea come in" {
  set_time_limit(15m)
  tab = open_page(800, 800)
  drag_meters(tab, vec2(1300, 1000), vec2(1600, 1000))
  expect heading(tab).starts_with("That mud has to go somewhere.")
  expect tab.is_disabled("Let the sea in") and barge(tab) != empty_barge

  tab.click("Dump")
  drag_meters(tab, vec2(1700, 520), vec2(1800, 520))
  drag_meters(tab, vec2(2400, 200), vec2(2900, 200))
  expect not tab.is_disabled("Let the sea in") and barge(tab) == empty_barge

  expect heading(tab).starts_with("The barge is empty.")

  wait(4s)
  look(tab)
  expect is_water(color_at_meters(tab, 1450, 1000)) and is_green(color_at_meters(tab, 1750, 520))

  // The ring is 45 m from the pointer.
  expect is_foam(color_at_meters(tab, 2944, 200)) or is_foam(color_at_meters(tab, 2940, 200))
  expect not is_foam(color_at_meters(tab, 2970, 200))
}

test "a full barge holds up the tide until its mud is put back, and Undo fills it again" {
  set_time_limit(15m)
  tab = open_page()
  empty = (empty_barge, "Dredge a funnel for the tide, or let the sea in and see what it does.")
  full = ("Barge: 300,000 m³", "The barge is full. Dump some mud where you want a bank.")
  expect (barge(tab), heading(tab)) == empty

  tab.type("Reach", "110")
  drag_pixels(tab, vec2(400, 552), vec2(1200, 552))
  expect (barge(tab), heading(tab)) == full
  press_keys(tab, "s")
  expect phase(tab) == "Tide 1, low water"

  tab.click("Put all the mud back")
  wait(250ms)
  expect (barge(tab), heading(tab)) == empty
  undo(tab)
  expect (barge(tab), heading(tab)) == full
}

test "after a tide, Dump has given way to Dredge, but Restore is still chosen" {
  set_time_limit(15m)
  tab = open_page()
  for (key, before, after) in [("2", "Dump", "Dredge"), ("3", "Restore", "Restore")] {
    press_keys(tab, key)
    expect chosen_tool(tab) == before
    hurry_tide(tab)
    expect chosen_tool(tab) == after
  }
}

// ## Restore

test "Restore fills a pit however it's pressed, but not in a pinch, and Shift still dumps" {
  set_time_limit(15m)
  (tab, pit) = (open_page(800, 800), vec2(325.0, 470.0))
  press_keys(tab, "3")
  click_pixel(tab, pit)
  drag_pixels(tab, vec2(20.0, 400.0), vec2(700.0, 500.0))
  expect chosen_tool(tab) == "Restore" and is_untouched(tab)

  press_keys(tab, "1")
  drag_pixels(tab, pit, pit + 10.0)
  loaded = barge(tab)
  tab.click("Restore")
  tab.type("Reach", "110")
  for press in Press.all {
    click_pixel(tab, pit, press: press)
    expect barge(tab) == empty_barge and barge(tab) != loaded

    // An empty barge could also mean that the mud was dumped, and then Restore would move some.
    drag_pixels(tab, pit, pit + 10.0)
    undo(tab)
    expect barge(tab) == loaded
  }

  put_finger(tab, pit)
  wait(250ms)
  put_finger(tab, vec2(400, 470), finger: 2)
  tab.finger_up(finger: 2)
  tab.finger_up()
  wait(250ms)
  expect barge(tab) == loaded

  press_keys(tab, "1")
  drag_pixels(tab, vec2(500.0, 270.0), vec2(700.0, 270.0), press: :shifted)
  expect barge(tab) == empty_barge
  press_keys(tab, "2")
  click_pixel(tab, pit, press: :right_button)
  expect barge(tab) != empty_barge
}

fn is_pink(color: TestColor) -> Bool { min(color.r, color.b) > color.g + 70 }

// Whether there's some pink, and some white, this many pixels from the pointer.
fn ring_colors(tab: BrowserTab, pixel: Vec2<F64>, radius: F64) -> (Bool, Bool) {
  look(tab)
  colors = colors_around(tab, pixel + vec2(radius, 0.0), 1)
  (colors.any(is_pink), colors.any(is_foam))
}

test "Restore's ring is pink and as wide as the reach, for as long as it's chosen or held" {
  set_time_limit(15m)
  (tab, field) = (open_page(800, 800), vec2(325.0, 470.0))
  tab.type("Reach", "100")
  tab.click("Restore")
  point_at_pixel(tab, field)
  expect ring_colors(tab, field, 25) == (true, false)
  tab.pointer_down()
  press_keys(tab, "1")
  expect ring_colors(tab, field, 25) == (true, false)
  tab.pointer_up()
  expect ring_colors(tab, field, 25) == (false, true)
}
