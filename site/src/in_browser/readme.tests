// README.md's example, step by step.
import test_tabs { BrowserTab, becomes_true, css, wait }
import vectors { vec2 }
import ./helpers/readings { barge, empty_barge, heading, phase }
import ./helpers/steps { drag_pixels, open_page, press_keys }

with test_tabs

// The camera takes a while to pull back from the riders.
fn watch_tide(tab: BrowserTab) {
  press_keys(tab, "s")
  expect becomes_true(2m, () => phase(tab).ends_with("low water"))
  wait(5s)
}

test "README.md's example goes from a first tide to a win" {
  set_time_limit(30m)
  tab = open_page()
  watch_tide(tab)
  expect heading(tab)
    == "Tomas rode 1,266 m. The Great Pool and the creek strand the riders. Dredge mud, and bank both off."

  drag_pixels(tab, vec2(500, 550), vec2(900, 550))
  expect barge(tab) == "Barge: 300,000 m³"
  press_keys(tab, "2")
  drag_pixels(tab, vec2(620, 270), vec2(840, 330))
  drag_pixels(tab, vec2(900, 445), vec2(1010, 425))
  drag_pixels(tab, vec2(600, 150), vec2(1200, 150))
  expect barge(tab) == empty_barge

  watch_tide(tab)
  expect heading(tab) == "Everyone rode the whole river! Try another."
  tab.click("Logbook")
  expect tab.texts(css("td:nth-child(2)")) == ["13,897", "7,348"]
}
