// Until someone touches the page, the sea lets itself in, and after that it never does.
import test_tabs { BrowserTab, becomes_true, css, wait }
import vectors { vec2 }
import ../page/keys
import ./helpers/readings { heading, middle, phase }
import ./helpers/steps { open_page, point_at_meters, point_at_pixel, put_finger }

with test_tabs

test "the sea waits for someone who has only set the reach" {
  set_time_limit(15m)
  tab = open_page(800, 800)
  wait(1.5s)
  tab.type("Reach", "80")
  wait(10s)
  expect phase(tab) == "Tide 1, low water"
}

test "the sea lets itself in on someone who's watching, until they hurry a tide" {
  set_time_limit(15m)
  tab = open_page(800, 800)
  wait(500ms)
  point_at_meters(tab, vec2(1300, 1000))
  point_at_meters(tab, vec2(2600, 300))
  tab.hover("Dump")
  tab.resize(900, 700)
  wait(7s)
  expect phase(tab) == "Tide 1, flood"

  tab.click("Hurry")
  expect becomes_true(1m, () => phase(tab) == "Tide 2, low water")
  wait(10s)
  expect phase(tab) == "Tide 2, low water"
  expect heading(tab)
    == "Tomas rode 1,266 m. The Great Pool and the creek strand the riders. Dredge mud, and bank both off."

  tab.click("Logbook")
  expect tab.texts(css("td")) == ["1 Record", "7,348", "1,266", "Tomas", "0", "0"]
}

// ## Every way of touching the page

// Whether a tide starts by itself after this has been done to a fresh page.
fn does_sea_intrude(touch: fn(BrowserTab)) -> Bool {
  tab = open_page(800, 800)
  touch(tab)
  wait(500ms)
  as_left = phase(tab)
  wait(6.5s)
  has_changed = phase(tab) != as_left
  tab.close()
  has_changed
}

// The controls are found on the page, so that a new one is tried too.
test "no tide starts by itself after a click on any control" {
  set_time_limit(15m)
  sample = open_page(800, 800)
  boxes = sample.bounding_boxes(css(":is(button, input, select):enabled"))
  sample.close()
  expect boxes.size >= 8

  ignored = boxes.filter(box => does_sea_intrude(tab => {
    point_at_pixel(tab, middle(box))
    tab.pointer_down()
    tab.pointer_up()
  }))

  expect ignored == []
}

test "no tide starts by itself after any shortcut key" {
  set_time_limit(15m)
  ignored = keys.commands.filter(
    command => does_sea_intrude(tab => tab.press(command.keys.replace("mod", "control")))
  )
  expect ignored.map(command => command.label) == []
}

type Touch =
  | hold_map
  | zoom_map
  | key_on_button
  | key_on_slider
  | key_on_menu
  | change_river
  | key_without_gpu

test "no tide starts by itself after the other ways of touching the page" {
  set_time_limit(15m)
  ignored = Touch.all.filter(touch => does_sea_intrude(tab => match touch {
    :hold_map => put_finger(tab, vec2(5, 400))
    :zoom_map => tab.scroll_by(css("canvas"), 0, -120)
    :key_on_button => tab.press_in("Dump", "enter")
    :key_on_slider => tab.press_in("Reach", "right")
    :key_on_menu => tab.press_in(css("select"), "space")
    :change_river => tab.type(css("select"), "The Braids")
    :key_without_gpu => {
      tab.lose_gpu(missing_for: 1s)
      wait(500ms)
      tab.press("2")
      expect becomes_true(5s, () => tab.is_visible("Dump"))
    }
  }))

  expect ignored == []
}

// ## Touching it during a tide

fn expect_last_tide(touch: fn(BrowserTab)) {
  tab = open_page(800, 800)
  wait(7.5s)
  expect phase(tab) == "Tide 1, flood"
  touch(tab)
  expect becomes_true(90s, () => phase(tab) == "Tide 2, low water")
  wait(10s)
  expect phase(tab) == "Tide 2, low water"
}

test "a tide runs to its end after Follow or Pause, and no tide starts by itself" {
  set_time_limit(15m)
  (button, times) = each(("Follow", 1), ("Pause", 2))
  expect_last_tide(tab => {
    for _ in 0..times { tab.click(button) }
  })
}

test "a tide runs to its end after its keys, and no tide starts by itself" {
  set_time_limit(20m)
  (letter, times) = each(("h", 1), ("f", 1), ("p", 2))
  expect_last_tide(tab => {
    for _ in 0..times { tab.press(letter) }
  })
}
