// Where the lineup, the rides and the finish line should be, and whether they're in sight.
import test_tabs { BoundingBox, BrowserTab, css, wait }
import vectors { Vec2, vec2 }
import ../../rules/crew { Member }
import ../../rules/game { Game }
import ../../rules/grid { Place }
import ../../rules/logbook { Entry }
import ../../rules/rivers { River }
import ../../scene/camera { Camera }
import ./colors { colors_around, difference, look }

// Where the whole map should lie in the window. `expect_course_is_drawn` checks this against the
// picture.
pub data Overview { twin: Camera, window: Vec2<F64> }

pub fn overview(tab: BrowserTab) -> Overview {
  (canvas, gap) = (tab.bounding_box(css("canvas")), tab.bounding_box(css(".clearing")))
  var twin = Camera()
  twin.resize(canvas.width, canvas.height)
  twin.fit_between(gap.y, gap.y + gap.height)
  Overview { twin, window: vec2(canvas.width, canvas.height) }
}

pub fn Overview.pixel_of(self, place: Place) -> Vec2<F64> {
  seen = @twin.view()
  share = (place - seen.top_left.to_f64()) / seen.size.to_f64()
  (if @twin.is_turned() { vec2(share.y, 1 - share.x) } else { share }) * @window
}

// The middle of each cell of water that the finish line crosses.
fn finish_line(game: Game) -> List<Place> {
  List
    .filled_by(grid.rows, row => vec2(logbook.finish_x, grid.center(grid.cell_at(0, row)).y))
    .filter(place => game.estuary.water.depths[grid.cell_under(place)] > 0)
}

pub fn expect_course_is_drawn(tab: BrowserTab, game: Game) {
  look(tab)
  (map, line) = (overview(tab), finish_line(game))
  squares = colors_around(tab, map.pixel_of(line[line.size / 2]), 1)
  expect squares.any(color => color.r > 170) and squares.any(color => color.r < 70)
  for index, surfer in game.crew.surfers {
    colors = colors_around(tab, map.pixel_of(surfer.place), 3)
    expect colors.any(color => difference(color, Member.all[index].color) < 100)
  }
}

// Whether a panel or the window's edge hides any of the finish line, or of a waiting surfer's
// board.
pub fn is_course_hidden(tab: BrowserTab, game: Game) -> Bool {
  (map, panels) = (overview(tab), tab.bounding_boxes(css(".panel")))
  marks = finish_line(game).map(place => (place, 3.0))
    + game.crew.surfers.map(surfer => (surfer.place, 9.0))
  marks.any(((place, margin)) => {
    at = map.pixel_of(place)
    box = BoundingBox { x: at.x - margin, y: at.y - margin, width: 2 * margin, height: 2 * margin }
    is_inside = margin <= at.x <= map.window.x - margin and margin <= at.y <= map.window.y - margin
    not is_inside or panels.any(panel => panel.overlaps(box))
  })
}

// These are phones and tablets, and windows on each side of where the panels are rearranged.
const screens: List<(Int, Int)> = [
  (320, 568), (360, 640), (390, 800), (430, 930), (601, 700), (701, 760), (768, 1024), (1250, 1400),
]

// Tries each screen both ways up.
pub fn windows_that_hide_course(tab: BrowserTab, game: Game) -> List<(Int, Int)> {
  (screens + screens.map(((width, height)) => (height, width))).filter(((width, height)) => {
    tab.resize(width, height)
    wait(250ms)
    is_course_hidden(tab, game)
  })
}

// The rides that the page should give, worked out by the rules alone.
pub fn first_tide(river: River) -> Entry {
  var twin = Game(river)
  twin.let_sea_in()
  while twin.entries.is_empty() { twin.step() }
  twin.entries[0]
}
