// Whether the picture agrees with the rules.
import shading
import test_tabs { BrowserTab, TestColor, becomes_true, css, wait }
import vectors { Vec2, vec2 }
import ../rules/crew { Member }
import ../rules/front
import ../rules/game { Game }
import ../rules/grid { Place }
import ../rules/tally { Tally }
import ../scene/birds
import ../scene/props { Kind }
import ../scene/scenery
import ./helpers/colors {
  color_at_meters, color_at_pixel, is_colored, is_flag_upright, is_foam, is_green, is_sand,
  is_water, look,
}
import ./helpers/course { first_tide, overview }
import ./helpers/readings { heading, phase, ride_lengths }
import ./helpers/steps { hurry_tide, open_page, press_keys }

with test_tabs

// ## At low water

test "the sea, the river, a sandbank and the fields are where the chart puts them" {
  set_time_limit(15m)
  tab = open_page(800, 800)
  look(tab)
  expect is_water(color_at_meters(tab, 100, 720)) and is_water(color_at_meters(tab, 2900, 640))
  expect color_at_meters(tab, 100, 720).g < color_at_meters(tab, 2900, 640).g - 15
  expect is_sand(color_at_meters(tab, 1060, 585))
  expect is_green(color_at_meters(tab, 1450, 1000))
}

// The colors at this offset from a few of the props of one kind that are on the map.
fn colors_of(tab: BrowserTab, kind: Kind, dx: F64, dy: F64) -> List<TestColor> {
  all = scenery.scatter(Game(:sabrina).estuary.mud.natural)
  chosen = all.filter(prop => prop.kind == kind and 0 < prop.at.y < 1400 and prop.at.x < 3000)
  chosen[..5].map(prop => color_at_meters(tab, F64(prop.at.x) + dx, F64(prop.at.y) + dy))
}

test "there are trees, red roofs, boats and a finish line" {
  set_time_limit(15m)
  tab = open_page(800, 800)
  look(tab)
  expect colors_of(tab, :tree, 2, 2).count(color => color.g > color.r and color.g < 112) >= 4
  expect colors_of(tab, :house, 0, 0).any(color => color.r > color.g + 50)
  expect colors_of(tab, :boat, 12, 8).count(color => color.r > color.b) >= 4
  squares = List.filled_by(5, k => color_at_meters(tab, 3104, 640 + F64(k) * 4).r)
  expect squares.any(red => red > 170) and squares.any(red => red < 70)
}

test "birds stand on the sands, and sheep in the fields" {
  set_time_limit(15m)
  tab = open_page(1600, 720)
  look(tab)
  homes =
    birds.settle(Game(:sabrina).estuary.mud.natural)[..12].map(bird => bird.home.to_f64() / 2.0)
  expect homes.count(home => color_at_pixel(tab, home).b > 175) >= 8

  // A sheep grazes four meters from its place, which is two pixels here.
  flock = scenery.scatter(Game(:sabrina).estuary.mud.natural).filter(prop => prop.kind is :sheep)
  grazing = flock[..6].map(
    sheep => ((sheep.at + shading.direction(sheep.variety * -40).perpendicular() * 4) / 2).to_f64()
  )
  expect grazing.count(at => color_at_pixel(tab, at).b > 140) >= 4
}

fn is_near(tab: BrowserTab, place: Place, member: Member) -> Bool {
  [0.0, 4.0, -4.0, 8.0, -8.0].any(
    dy => [0.0, -8.0].any(
      dx => is_colored(color_at_meters(tab, place.x + dx, place.y + dy), member)
    )
  )
}

test "each surfer waits in the lineup, on a board of their own color" {
  set_time_limit(15m)
  tab = open_page(800, 800)
  look(tab)
  for index, surfer in Game(:sabrina).crew.surfers {
    expect is_near(tab, surfer.place, Member.all[index])
  }
}

// ## During a tide

fn length_of(track: [Place]) -> Text {
  "{(track[track.size - 1].x - track[0].x).round().to_int_clamped().with_commas()} m"
}

// Where the water is steepest along one row of the map.
fn crest_x(game: Game, y: F64) -> F64 {
  cells = List.filled_by(grid.columns, column => grid.cell_at(column, grid.row_under(y)))
  grid.center(cells.max_by(cell => front.at(game.estuary, cell).drop_east) else 0).x
}

test "the bore, its riders and their tracks are drawn where the rules have them" {
  set_time_limit(1h)
  tab = open_page(800, 800)
  tab.click("Let the sea in")
  tab.click("Follow")
  wait(20s)
  tab.click("Pause")
  look(tab)
  expect heading(tab) == "6 surfers are riding the bore."
  expect tab.texts(css(".rides .ending")).join("") == ""

  var twin = Game(:sabrina)
  twin.let_sea_in()
  for _ in 0..600 { twin.step() }
  crest = crest_x(twin, 625)
  expect [-16.0, -12.0, -8.0, -4.0, 0.0].any(dx => is_foam(color_at_meters(tab, crest + dx, 625)))
  expect is_water(color_at_meters(tab, crest + 40, 625))
  expect is_water(color_at_meters(tab, 385, 489))  // This was a sandbank.
  rider = twin.crew.surfers[Int(Member.sol)]
  expect is_near(tab, rider.place + vec2(20.0, 0.0), :sol)
  expect is_near(tab, rider.track[20], :sol)
  expect ride_lengths(tab) == twin.crew.surfers.map(surfer => length_of(surfer.track))
  shares = Tally.of(twin.estuary)
  (river, land) = (shares.river / 1000, shares.land / 1000)
  expect tab.texts(css(".side-view dd"))
    == [100_000_000 - river - land, river, land].map(volume => "{volume.with_commas()} m³")

  tab.click("Pause")
  tab.click("Hurry")
  wait(17s)
  look(tab)
  expect tab.is_visible("Tide 2, low water")
  expect is_near(tab, rider.track[20], :sol) and is_sand(color_at_meters(tab, 385, 489))

  while twin.entries.is_empty() { twin.step() }
  expect ride_lengths(tab) == twin.entries[0].tracks.map(track => length_of(track))
  expect tab.texts(css(".rides .ending")) == List<Text>.filled(6, "Hit the bank")
  longest = twin.entries[0].tracks.max_by(track => track[track.size - 1].x - track[0].x) else []
  expect heading(tab).contains(" rode {length_of(longest)}. The Great Pool")

  entry = twin.entries[0]
  flag = color_at_meters(tab, (entry.furthest?.x else 0.0) + 24, (entry.furthest?.y else 0.0) - 88)
  expect flag.r > 230 and flag.g < 110

  tab.click("Logbook")
  expect tab.texts(css("td")) == [
    "1 Record",
    entry.total_meters.with_commas(),
    entry.best_meters.with_commas(),
    entry.best_surfer,
    "0",
    "0",
  ]

  // The second tide comes at sunset, and the first one's tracks are now dashed.
  tab.click("Close")
  tab.click("Let the sea in")
  wait(4s)
  look(tab)
  beach = color_at_meters(tab, 1060, 585)
  expect beach.r > beach.g + 35
  dashes = rider.track[15..25].count(place => color_at_meters(tab, place.x, place.y).r > 100)
  expect 2 <= dashes <= 8
}

test "the camera closes in on the riders" {
  set_time_limit(15m)
  tab = open_page(800, 800)
  tab.click("Let the sea in")
  wait(21s)
  look(tab)
  expect List
    .filled_by(20, k => F64(320 + k * 3))
    .any(x => is_foam(color_at_pixel(tab, vec2(x, 350))))
}

// ## After a tide

// Plays the first tide on the untouched Sabrina, and tries each window after it.
fn windows_with_flag_astray(windows: [(Int, Int)]) -> List<(Int, Int)> {
  ends = first_tide(:sabrina).tracks.filter_map(track => track.last())
  furthest = ends.max_by(end => end.x) else panic("nobody rode")

  tab = open_page(400, 400)
  press_keys(tab, "s h f")
  expect becomes_true(1m, () => phase(tab) == "Tide 2, low water")
  windows.filter(((width, height)) => {
    tab.resize(width, height)
    look(tab)
    not is_flag_upright(tab, overview(tab).pixel_of(furthest))
  })
}

// The map is turned as soon as the window is a pixel taller than it's wide.
test "the flag stands upright where the furthest ride ended, whatever the window's shape" {
  set_time_limit(30m)
  windows = [(390, 800), (1280, 720), (320, 568), (568, 320), (500, 500), (500, 501)]
  expect windows_with_flag_astray(windows) == []
}

// The surfers whose colors are at all of these offsets from their own pixels.
fn marked(tab: BrowserTab, ends: [Vec2<F64>], offsets: [(F64, F64)]) -> List<Member> {
  Member.all.filter(member => offsets.all(((dx, dy)) => {
    is_colored(color_at_pixel(tab, ends[Int(member)] + vec2(dx, dy)), member)
  }))
}

test "on the Braids, Idris hits the bank and gets a cross, and the others fade and get rings" {
  set_time_limit(30m)
  tab = open_page()
  tab.type(css("select"), "The Braids")
  press_keys(tab, "f")
  hurry_tide(tab)
  expect ride_lengths(tab) == ["1,646 m", "1,455 m", "1,356 m", "1,428 m", "1,496 m", "1,605 m"]
  expect tab.texts(css(".rides .ending"))
    == ["Wave faded", "Hit the bank", "Wave faded", "Wave faded", "Wave faded", "Wave faded"]

  look(tab)
  (map, tracks) = (overview(tab), first_tide(:braids).tracks)
  ends = tracks.map(track => map.pixel_of(track[track.size - 1]))
  crosses = marked(tab, ends, [(-4, -4), (4, -4), (-4, 4), (4, 4)])

  // The flag's pole hides the top of one ring.
  rings = marked(tab, ends, [(-3.4, 0), (3.4, 0), (0, 3.4)])
  expect (crosses, rings) == ([Member.idris], [Member.mara, :yuki, :tomas, :nia, :sol])
}
