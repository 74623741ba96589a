import shading
import test_tabs {
  BoundingBox, BrowserTab, TestColor, becomes_true, css, open_blank_tab, open_tab, role, wait,
}
import vectors { Vec2, vec2 }
import ./rules/crew { Member }
import ./rules/front
import ./rules/game { Game }
import ./rules/grid { Place }
import ./rules/logbook { Entry }
import ./rules/rivers { River }
import ./rules/tally { Tally }
import ./scene/birds
import ./scene/camera { Camera }
import ./scene/props { Kind }
import ./scene/scenery

with test_tabs

// In the usual window, a pixel is four meters while the whole map shows.
fn open_river(width: Int = 800, height: Int = 800) -> BrowserTab {
  tab = open_unseen(width, height)
  look(tab)
  tab
}

fn open_unseen(width: Int = 800, height: Int = 800, has_touch: Bool = false) -> BrowserTab {
  tab = open_blank_tab()
  if has_touch { tab.add_touch_screen() }
  tab.add_gpu()
  tab.resize(width, height)
  tab.set_frame_rate(4)
  tab.set_gpu_drawing(false)
  tab.visit("/")
  tab
}

// The page has had its first frames, so its panels are there.
fn open_ready(width: Int = 1280, height: Int = 720) -> BrowserTab {
  tab = open_unseen(width, height)
  wait(500ms)
  tab
}

// Drawing in software is slow, so the page only draws when a test is about to look.
fn look(tab: BrowserTab) {
  tab.set_gpu_drawing(true)
  wait(500ms)
}

fn pass_time(tab: BrowserTab, time: Duration) {
  tab.set_gpu_drawing(false)
  wait(time)
}

// The color at a place on the map, in meters.
fn color_at(tab: BrowserTab, x: F64, y: F64) -> TestColor {
  tab.color_at(css("canvas"), x / 4, y / 4 + 220)
}

fn point_at(tab: BrowserTab, x: F64, y: F64) { tab.point_at(css("canvas"), x / 4, y / 4 + 220) }

fn drag(tab: BrowserTab, from_x: F64, to_x: F64, y: F64) {
  tab.set_gpu_drawing(false)
  point_at(tab, from_x, y)
  tab.pointer_down()
  point_at(tab, to_x, y)
  tab.pointer_up()
  wait(250ms)
}

fn status(tab: BrowserTab) -> Text { tab.texts(css(".heading p")).join("") }
fn phase(tab: BrowserTab) -> Text { tab.texts(css(".phase")).join("") }

fn is_water(color: TestColor) -> Bool { color.b > color.r + 30 and color.g > color.r + 25 }
fn is_green(color: TestColor) -> Bool { color.g > color.r and color.g > color.b + 25 }
fn is_foam(color: TestColor) -> Bool { min(color.r, min(color.g, color.b)) > 215 }
fn is_sand(color: TestColor) -> Bool { color.r > color.g > color.b + 15 and color.r > 170 }

// Whether a color is nearer to this surfer's than to any other's, and isn't far from it.
fn is_colored(color: TestColor, member: Member) -> Bool {
  Member.all.min_by(other => difference(color, other.color)) == member
    and difference(color, member.color) < 170
}

fn difference(color: TestColor, hex: u32) -> Int {
  (color.r - Int(hex >> 16)).abs()
    + (color.g - Int((hex >> 8) & 255)).abs()
    + (color.b - Int(hex & 255)).abs()
}

fn is_near(tab: BrowserTab, place: Place, member: Member) -> Bool {
  [0.0, 4.0, -4.0, 8.0, -8.0].any(
    dy => [0.0, -8.0].any(dx => is_colored(color_at(tab, place.x + dx, place.y + dy), member))
  )
}

fn length_of(track: [Place]) -> Text {
  "{(track[track.size - 1].x - track[0].x).round().to_int_clamped().with_commas()} m"
}

// Where the water is steepest along one row of the map.
fn crest_x(game: Game, y: F64) -> F64 {
  cells = List.filled_by(grid.columns, column => grid.cell_at(column, grid.row_under(y)))
  grid.center(cells.max_by(cell => front.at(game.estuary, cell).drop_east) else 0).x
}

test "the sea, the river, a sandbank and the fields are where the chart puts them" {
  set_time_limit(15m)
  tab = open_river()
  expect is_water(color_at(tab, 100, 720)) and is_water(color_at(tab, 2900, 640))
  expect color_at(tab, 100, 720).g < color_at(tab, 2900, 640).g - 15
  expect is_sand(color_at(tab, 1060, 585))
  expect is_green(color_at(tab, 1450, 1000))
}

// The colors at this offset from a few of the props of one kind that are on the map.
fn colors_of(tab: BrowserTab, kind: Kind, dx: F64, dy: F64) -> List<TestColor> {
  all = scenery.scatter(Game(:sabrina).estuary.mud.natural)
  chosen = all.filter(prop => prop.kind == kind and 0 < prop.at.y < 1400 and prop.at.x < 3000)
  chosen[..5].map(prop => color_at(tab, F64(prop.at.x) + dx, F64(prop.at.y) + dy))
}

test "there are trees, red roofs, boats and a finish line" {
  set_time_limit(15m)
  tab = open_river()
  expect colors_of(tab, :tree, 2, 2).count(color => color.g > color.r and color.g < 112) >= 4
  expect colors_of(tab, :house, 0, 0).any(color => color.r > color.g + 50)
  expect colors_of(tab, :boat, 12, 8).count(color => color.r > color.b) >= 4
  squares = List.filled_by(5, k => color_at(tab, 3104, 640 + F64(k) * 4).r)
  expect squares.any(red => red > 170) and squares.any(red => red < 70)
}

test "birds stand on the sands, and sheep in the fields" {
  set_time_limit(15m)
  tab = open_river(1600, 720)
  homes =
    birds.settle(Game(:sabrina).estuary.mud.natural)[..12].map(bird => bird.home.to_f64() / 2.0)
  expect homes.count(home => tab.color_at(css("canvas"), home.x, home.y).b > 175) >= 8

  // A sheep grazes four meters from its place, which is two pixels here.
  flock = scenery.scatter(Game(:sabrina).estuary.mud.natural).filter(prop => prop.kind is :sheep)
  grazing = flock[..6].map(
    sheep => ((sheep.at + shading.direction(sheep.variety * -40).perpendicular() * 4) / 2).to_f64()
  )
  expect grazing.count(at => tab.color_at(css("canvas"), at.x, at.y).b > 140) >= 4
}

test "each surfer waits in the lineup, on a board of their own color" {
  set_time_limit(15m)
  tab = open_river()
  for index, surfer in Game(:sabrina).crew.surfers {
    expect is_near(tab, surfer.place, Member.all[index])
  }
}

test "the bore, its riders and their tracks are drawn where the rules have them" {
  set_time_limit(1h)
  tab = open_river()
  tab.set_gpu_drawing(false)
  tab.click("Let the sea in")
  tab.click("Follow")
  wait(20s)
  tab.click("Pause")
  look(tab)
  expect status(tab) == "6 surfers are riding the bore."
  expect tab.texts(css(".rides .ending")).join("") == ""

  var twin = Game(:sabrina)
  twin.let_sea_in()
  for _ in 0..600 { twin.step() }
  crest = crest_x(twin, 625)
  expect [-16.0, -12.0, -8.0, -4.0, 0.0].any(dx => is_foam(color_at(tab, crest + dx, 625)))
  expect is_water(color_at(tab, crest + 40, 625))
  expect is_water(color_at(tab, 385, 489))  // This was a sandbank.
  rider = twin.crew.surfers[Int(Member.sol)]
  expect is_near(tab, rider.place + vec2(20.0, 0.0), :sol)
  expect is_near(tab, rider.track[20], :sol)
  expect tab.texts(css(".rides .meters"))
    == twin.crew.surfers.map(surfer => length_of(surfer.track))
  shares = Tally.of(twin.estuary)
  (river, land) = (shares.river / 1000, shares.land / 1000)
  expect tab.texts(css(".side-view dd"))
    == [100_000_000 - river - land, river, land].map(volume => "{volume.with_commas()} m³")

  tab.set_gpu_drawing(false)
  tab.click("Pause")
  tab.click("Hurry")
  wait(17s)
  look(tab)
  expect tab.is_visible("Tide 2, low water")
  expect is_near(tab, rider.track[20], :sol) and is_sand(color_at(tab, 385, 489))

  while twin.entries.is_empty() { twin.step() }
  expect tab.texts(css(".rides .meters")) == twin.entries[0].tracks.map(track => length_of(track))
  expect tab.texts(css(".rides .ending")) == List<Text>.filled(6, "Hit the bank")
  longest = twin.entries[0].tracks.max_by(track => track[track.size - 1].x - track[0].x) else []
  expect status(tab).contains(" rode {length_of(longest)}. The Great Pool")

  entry = twin.entries[0]
  flag = color_at(tab, (entry.furthest?.x else 0.0) + 24, (entry.furthest?.y else 0.0) - 88)
  expect flag.r > 230 and flag.g < 110

  tab.set_gpu_drawing(false)
  tab.click("Logbook")
  expect tab.texts(css("td")) == [
    "1 Record",
    entry.total_meters.with_commas(),
    entry.best_meters.with_commas(),
    entry.best_surfer,
    "0",
    "0",
  ]

  // The second tide comes at sunset, and the first one's tracks are now dashed.
  tab.click("Close")
  tab.click("Let the sea in")
  wait(4s)
  look(tab)
  beach = color_at(tab, 1060, 585)
  expect beach.r > beach.g + 35
  dashes = rider.track[15..25].count(place => color_at(tab, place.x, place.y).r > 100)
  expect 2 <= dashes <= 8
}

test "the camera closes in on the riders" {
  set_time_limit(15m)
  tab = open_river()
  tab.set_gpu_drawing(false)
  tab.click("Let the sea in")
  wait(21s)
  look(tab)
  expect List
    .filled_by(20, k => F64(320 + k * 3))
    .any(x => is_foam(tab.color_at(css("canvas"), x, 350)))
}

test "the player's work outlasts the GPU" {
  set_time_limit(15m)
  tab = open_river()
  drag(tab, 1300, 1600, 1000)
  pass_time(tab, 3s)
  tab.lose_gpu()
  wait(500ms)
  drag(tab, 2600, 2900, 300)
  pass_time(tab, 8s)
  look(tab)
  expect is_water(color_at(tab, 1450, 1000)) and tab.is_disabled("Let the sea in")
  expect not is_water(color_at(tab, 2750, 300))
}

test "a stroke that's let go while the GPU is away doesn't dig on afterward" {
  set_time_limit(15m)
  tab = open_unseen()
  wait(500ms)
  point_at(tab, 1300, 1000)
  tab.pointer_down()
  wait(250ms)
  tab.lose_gpu(missing_for: 1s)
  wait(500ms)
  tab.pointer_up()
  wait(3s)
  loaded = barge(tab)
  point_at(tab, 2600, 300)
  wait(500ms)
  expect barge(tab) == loaded and tab.is_enabled("Undo")
}

test "a browser with no GPU is told so" {
  tab = open_tab("/")
  wait(100ms)
  expect tab.is_visible("This page needs WebGPU.")
}

// ## Pause, Hurry and the keys

fn press_keys(tab: BrowserTab, letters: Str) {
  for letter in letters.words() { tab.press(letter) }
  wait(250ms)
}

fn ride_lengths(tab: BrowserTab) -> List<Text> { tab.texts(css(".rides .meters")) }

// ## Undo

fn barge(tab: BrowserTab) -> Text { tab.texts(css(".barge")).join("") }

fn undo(tab: BrowserTab) {
  tab.click("Undo")
  wait(250ms)
}

// ## Presses on the panels

// This is a point of the window, whatever is there.
fn move_to(tab: BrowserTab, pixel: Vec2<F64>) { tab.point_at(css("body"), pixel.x, pixel.y) }

fn drag_through(tab: BrowserTab, path: [Vec2<F64>]) {
  move_to(tab, path[0])
  tab.pointer_down()
  for pixel in path[1..] { move_to(tab, pixel) }
  tab.pointer_up()
}

// ## The panels and the map

// Where the whole map should lie in the window. `expect_course_is_drawn` checks this against the
// picture.
data Overview { twin: Camera, window: Vec2<F64> }

fn overview(tab: BrowserTab) -> Overview {
  (canvas, gap) = (tab.bounding_box(css("canvas")), tab.bounding_box(css(".clearing")))
  var twin = Camera()
  twin.resize(canvas.width, canvas.height)
  twin.fit_between(gap.y, gap.y + gap.height)
  Overview { twin, window: vec2(canvas.width, canvas.height) }
}

fn Overview.pixel_of(self, place: Place) -> Vec2<F64> {
  seen = @twin.view()
  share = (place - seen.top_left.to_f64()) / seen.size.to_f64()
  (if @twin.is_turned() { vec2(share.y, 1 - share.x) } else { share }) * @window
}

// The middle of each cell of water that the finish line crosses.
fn finish_line(game: Game) -> List<Place> {
  List
    .filled_by(grid.rows, row => vec2(logbook.finish_x, grid.center(grid.cell_at(0, row)).y))
    .filter(place => game.estuary.water.depths[grid.cell_under(place)] > 0)
}

fn colors_around(tab: BrowserTab, pixel: Vec2<F64>, reach: Int) -> List<TestColor> {
  side = 2 * reach + 1
  List.filled_by(
    side * side,
    k => tab.color_at(
      css("canvas"),
      pixel.x + F64(k % side - reach),
      pixel.y + F64(k / side - reach),
    ),
  )
}

// Whether a panel or the window's edge hides any of the finish line, or of a waiting surfer's
// board.
fn is_course_hidden(tab: BrowserTab, game: Game) -> Bool {
  (map, panels) = (overview(tab), tab.bounding_boxes(css(".panel")))
  marks = finish_line(game).map(place => (place, 3.0))
    + game.crew.surfers.map(surfer => (surfer.place, 9.0))
  marks.any(((place, reach)) => {
    at = map.pixel_of(place)
    box = BoundingBox { x: at.x - reach, y: at.y - reach, width: 2 * reach, height: 2 * reach }
    is_inside = reach <= at.x <= map.window.x - reach and reach <= at.y <= map.window.y - reach
    not is_inside or panels.any(panel => panel.overlaps(box))
  })
}

// These are phones and tablets, and windows on each side of where the panels are rearranged.
const screens: List<(Int, Int)> = [
  (320, 568), (360, 640), (390, 800), (430, 930), (601, 700), (701, 760), (768, 1024), (1250, 1400),
]

// Tries each screen both ways up.
fn windows_that_hide_course(tab: BrowserTab, game: Game) -> List<(Int, Int)> {
  (screens + screens.map(((width, height)) => (height, width))).filter(((width, height)) => {
    tab.resize(width, height)
    wait(250ms)
    is_course_hidden(tab, game)
  })
}

// ## The flag

fn is_red(color: TestColor) -> Bool { color.r > 220 and color.g < 120 }

// The pole is 29 pixels tall, and the pennant flies to the right of its top half.
fn is_flag_upright(tab: BrowserTab, foot: Vec2<F64>) -> Bool {
  pole = List.filled_by(9, k => colors_around(tab, foot - vec2(0.0, F64(k) * 4), 1).any(is_foam))
  pole == List.filled_by(9, k => k * 4 <= 29)
    and colors_around(tab, foot + vec2(7.0, -22.0), 1).all(is_red)
}

// Plays the first tide on the untouched Sabrina, and tries each window after it.
fn windows_with_flag_astray(windows: [(Int, Int)]) -> List<(Int, Int)> {
  ends = first_tide(:sabrina).tracks.filter_map(track => track.last())
  furthest = ends.max_by(end => end.x) else panic("nobody rode")

  tab = open_ready(400, 400)
  press_keys(tab, "s h f")
  expect becomes_true(1m, () => phase(tab) == "Tide 2, low water")
  windows.filter(((width, height)) => {
    tab.set_gpu_drawing(false)
    tab.resize(width, height)
    look(tab)
    not is_flag_upright(tab, overview(tab).pixel_of(furthest))
  })
}

// The map is turned as soon as the window is a pixel taller than it's wide.
test "the flag stands upright where the furthest ride ended, whatever the window's shape" {
  set_time_limit(30m)
  windows = [(390, 800), (1280, 720), (320, 568), (568, 320), (500, 500), (500, 501)]
  expect windows_with_flag_astray(windows) == []
}

// ## Endings

fn hurry_tide(tab: BrowserTab) {
  tab.click("Let the sea in")
  wait(250ms)
  tab.click("Hurry")
  expect becomes_true(1m, () => phase(tab).ends_with("low water"))
}

fn first_tide(river: River) -> Entry {
  var twin = Game(river)
  twin.let_sea_in()
  while twin.entries.is_empty() { twin.step() }
  twin.entries[0]
}

// The surfers whose colors are at all of these offsets from their own pixels.
fn marked(tab: BrowserTab, ends: [Vec2<F64>], offsets: [(F64, F64)]) -> List<Member> {
  Member.all.filter(member => offsets.all(((dx, dy)) => {
    at = ends[Int(member)]
    is_colored(tab.color_at(css("canvas"), at.x + dx, at.y + dy), member)
  }))
}

test "on the Braids, Idris hits the bank and gets a cross, and the others fade and get rings" {
  set_time_limit(30m)
  tab = open_ready()
  tab.type(css("select"), "The Braids")
  press_keys(tab, "f")
  hurry_tide(tab)
  expect ride_lengths(tab) == ["1,646 m", "1,455 m", "1,356 m", "1,428 m", "1,496 m", "1,605 m"]
  expect tab.texts(css(".rides .ending"))
    == ["Wave faded", "Hit the bank", "Wave faded", "Wave faded", "Wave faded", "Wave faded"]

  look(tab)
  (map, tracks) = (overview(tab), first_tide(:braids).tracks)
  ends = tracks.map(track => map.pixel_of(track[track.size - 1]))
  crosses = marked(tab, ends, [(-4, -4), (4, -4), (-4, 4), (4, 4)])

  // The flag's pole hides the top of one ring.
  rings = marked(tab, ends, [(-3.4, 0), (3.4, 0), (0, 3.4)])
  expect (crosses, rings) == ([Member.idris], [Member.mara, :yuki, :tomas, :nia, :sol])
}

// ## The logbook

fn tide_cells(tab: BrowserTab) -> List<Text> { tab.texts(css("td:first-child")) }

// A ground has 46,080 cells of four bytes each, so even one more copy of it would show.
test "a tide over unchanged ground is marked, and takes little more memory than its tracks" {
  set_time_limit(30m)
  tab = open_ready(400, 400)
  hurry_tide(tab)
  before = tab.memory()
  hurry_tide(tab)
  expect tab.memory() - before < 150_000

  tab.click("Logbook")
  expect tide_cells(tab) == ["2 Same ground as tide 1", "1 Record"]
}

fn draw_line(tab: BrowserTab, tool: Str, from: Place, to: Place) {
  map = overview(tab)
  tab.click(tool)
  drag_through(tab, [map.pixel_of(from), map.pixel_of(to)])
  wait(250ms)
}

// Tide 1 runs up the untouched Sabrina, and tide 2 into a dam that's 1,400 m from the sea. The
// controls are larger on a touch screen, and so harder to fit.
fn open_after_two_tides() -> BrowserTab {
  tab = open_unseen(1280, 720, has_touch: true)
  wait(500ms)
  press_keys(tab, "f")
  hurry_tide(tab)
  draw_line(tab, "Dredge", vec2(1200.0, 1150.0), vec2(2200.0, 1150.0))
  draw_line(tab, "Dump", vec2(1400.0, 500.0), vec2(1400.0, 820.0))
  draw_line(tab, "Dump", vec2(1000.0, 230.0), vec2(3000.0, 230.0))
  hurry_tide(tab)
  tab
}

fn pick_tide(tab: BrowserTab, number: Int) {
  tab.click(role(:button, "Logbook"))
  tab.click("Tide {number}")
  wait(250ms)
}

fn picked_rides(tab: BrowserTab) -> Text { tab.texts(css(".picked li span")).join(" ") }

const first_rides =
  "Mara 1,173 m Hit the bank Idris 1,215 m Hit the bank Yuki 1,253 m Hit the bank "
    + "Tomas 1,266 m Hit the bank Nia 1,257 m Hit the bank Sol 1,184 m Hit the bank"

fn is_inside(box: BoundingBox, outer: BoundingBox) -> Bool {
  outer.x <= box.x
    and box.x + box.width <= outer.x + outer.width
    and outer.y <= box.y
    and box.y + box.height <= outer.y + outer.height
}

// Presses Tab until this button has the focus, and then Enter.
fn reach_by_keys(tab: BrowserTab, name: Str) {
  control = role(:button, name)
  for _ in 0..20 {
    if not tab.is_focused(control) { tab.press("tab") }
  }

  expect tab.is_focused(control)
  press_keys(tab, "enter")
}

test "an old tide can be picked on a phone, and its ground used by the keyboard alone" {
  set_time_limit(30m)
  tab = open_after_two_tides()
  for (width, height) in [(320, 568), (390, 800)] {
    tab.resize(width, height)
    pick_tide(tab, 1)
    sheet = tab.bounding_box(css("dialog"))
    expect picked_rides(tab) == first_rides and is_inside(sheet, tab.bounding_box(css("canvas")))
    expect tab.bounding_boxes(css(".picked :is(span, button)")).all(box => is_inside(box, sheet))
    expect not ["dialog", ".tides", ".picked"].any(part => tab.overflows_horizontally(css(part)))
    tab.click("Close")
    wait(250ms)
  }

  tab.resize(1280, 720)
  wait(250ms)
  draw_line(tab, "Dredge", vec2(1300.0, 1000.0), vec2(1600.0, 1000.0))
  loaded = barge(tab)
  tab.focus(css("canvas"))
  reach_by_keys(tab, "Logbook")
  expect tide_cells(tab) == ["2", "1 Record"] and picked_rides(tab) == ""
  reach_by_keys(tab, "Tide 2")
  expect tab.texts(css(".picked .meters")) == ride_lengths(tab) and picked_rides(tab) != first_rides
  reach_by_keys(tab, "Tide 1")
  expect picked_rides(tab) == first_rides and tab.is_focused(css(".picked"))

  reach_by_keys(tab, "Use this ground")
  expect tab.count(css("dialog")) == 0 and phase(tab) == "Tide 3, low water"
  expect barge(tab) == "Barge: 0 m³" and barge(tab) != loaded
  pick_tide(tab, 1)
  expect tab.is_disabled("Use this ground") and tab.is_enabled("Show on map")
  tab.click("Close")
  undo(tab)
  expect barge(tab) == loaded

  undo(tab)
  press_keys(tab, "s")
  pick_tide(tab, 1)
  expect phase(tab) == "Tide 3, flood" and picked_rides(tab) == first_rides
  expect tab.is_disabled("Use this ground") and tab.is_disabled("Show on map")
}

// In a wide list, the header stays at the top and may lie over a row. `point_at` fails if it does.
fn expect_picked_in_sight(tab: BrowserTab, number: Int) {
  marked_number = css(".tides [aria-current=true]")
  (box, list) = (tab.bounding_box(marked_number), tab.bounding_box(css(".tides")))
  expect tab.texts(marked_number) == ["{number}"]
  expect is_inside(box, list) and is_inside(box, tab.bounding_box(css("dialog")))
  tab.point_at(marked_number, box.width / 2, box.height / 2)
  expect tab.texts(css(".picked h3")) == ["The rides of tide {number}"]
}

fn expect_rides_in_sight(tab: BrowserTab) {
  (boxes, sheet) =
    (tab.bounding_boxes(css(".picked :is(li, button)")), tab.bounding_box(css("dialog")))
  expect boxes.size == 6 + 2 and boxes.all(box => is_inside(box, sheet))
  expect is_inside(sheet, tab.bounding_box(css("canvas")))
}

test "a picked tide's number stays in sight on a phone, as the list shrinks, grows or turns" {
  set_time_limit(40m)
  tab = open_unseen(320, 568, has_touch: true)
  wait(500ms)
  for _ in 0..4 { hurry_tide(tab) }
  for (width, height, scroll, number) in [(320, 568, 0.0, 3), (390, 800, 2000.0, 1)] {
    tab.resize(width, height)
    tab.tap(role(:button, "Logbook"))
    tab.scroll_by(css(".tides"), 0, scroll)
    wait(250ms)
    tab.tap("Tide {number}")
    wait(500ms)
    expect_picked_in_sight(tab, number)
    expect_rides_in_sight(tab)

    tab.resize(height, width)
    wait(500ms)
    expect_picked_in_sight(tab, number)
    tab.click("Close")
    wait(250ms)
  }

  tab.resize(320, 568)
  press_keys(tab, "s h")
  pick_tide(tab, 4)
  expect becomes_true(1m, () => phase(tab) == "Tide 6, low water")
  wait(500ms)
  expect_picked_in_sight(tab, 4)
}

// How many of thirty points on a track are drawn, in the water beyond the dam, and whether the flag
// is where that tide reached.
fn traces_of(tab: BrowserTab, entry: Entry) -> (Int, Bool) {
  look(tab)
  tab.set_gpu_drawing(false)
  map = overview(tab)
  pixels = entry.tracks[Int(Member.sol)][80..110].map(place => map.pixel_of(place))
  drawn = pixels.count(at => tab.color_at(css("canvas"), at.x, at.y).r > 100)
  (drawn, is_flag_upright(tab, map.pixel_of(entry.furthest else panic("nobody rode"))))
}

fn show_tide(tab: BrowserTab, number: Int) {
  pick_tide(tab, number)
  tab.click("Show on map")
  wait(250ms)
}

test "a tide is shown on the map until all are asked for, with the course in sight on a phone" {
  set_time_limit(30m)
  (tab, first) = (open_after_two_tides(), first_tide(:sabrina))
  (advice, newest_lengths) = (status(tab), ride_lengths(tab))
  (dashes, has_flag) = traces_of(tab, first)
  expect 8 <= dashes <= 22 and has_flag and not tab.is_visible("Show all tides")

  show_tide(tab, 2)
  expect traces_of(tab, first) == (0, false) and ride_lengths(tab) == newest_lengths
  tab.click("Show all tides")
  expect traces_of(tab, first) == (dashes, true) and status(tab) == advice

  show_tide(tab, 1)
  expect tab.count(css("dialog")) == 0 and traces_of(tab, first) == (30, true)
  expect status(tab) == "Showing tide 1: 7,348 m in all, 0 finished."
  expect ride_lengths(tab)[0] == "1,173 m"
  expect windows_that_hide_course(tab, Game(:sabrina)) == []

  // The map is zoomed in until it lies under the button.
  for (width, height) in [(320, 568), (390, 800)] {
    tab.resize(width, height)
    for _ in 0..12 { tab.scroll_by(css("canvas"), 0, -120) }
    show_tide(tab, 1)
    tab.tap("Show all tides")
    wait(500ms)
    expect status(tab) == advice and barge(tab) == "Barge: 0 m³"
  }
}
