import ./terrain { Chart, Section }

// A straight river whose width goes from `mouth` to `head` in its first kilometer.
fn channel(mouth: F64, head: F64, depth: F64) -> List<Height> {
  sections = [(-100.0, mouth), (1000.0, head), (2100.0, head), (3210.0, head)].map(
    ((x, width)) => Section { x, y: 720, width, depth }
  )
  Chart { sections, features: [] }.heights()
}

// At every step, this checks each rider against the water's own levels, and not by front.stet.
fn surf(ground: List<Height>, steps: Int) -> Crew {
  var river = Estuary(ground)
  var team = Crew(ground, ground)
  expect river.let_sea_in()
  for _ in 0..steps {
    river.step()
    were_up = team.surfers.map(member => member.is_riding())
    team.step(river)
    for index, member in team.surfers {
      if not member.is_riding() { continue }
      behind = river.level(grid.cell_under(member.place - vec2(20.0, 0.0)))
      expect grid.to_meters(behind) > 0.5

      // A move that was refused would leave a rider standing still, as they do only at takeoff.
      speed = member.velocity.length()
      expect speed < 12 and (speed > 0) == were_up[index]
    }
  }

  team
}

test "a shallow funnel makes a bore that carries everyone upriver" {
  set_time_limit(5m)
  team = surf(channel(1300, 300, 1.2), 700)
  expect team.surfers.all(
    member => member.is_riding() and surfer.meters_upriver(member.track) > 400
  )
  expect team.pack() is some(middle)
    and team.surfers.all(member => (member.place - middle).length() < 170)
}

test "in a deep, straight channel the tide never steepens, and passes under them" {
  set_time_limit(5m)
  team = surf(channel(500, 500, 7), 700)
  expect team.surfers.all(member => member.stance is :waiting and member.track.is_empty())
  expect team.pack() is none
}

test "a dam ends every ride, and nobody rides its echo back" {
  set_time_limit(5m)
  var ground = channel(1300, 300, 1.2)
  for row in 0..grid.rows { ground[grid.cell_at(110, row)] = 900_000 }
  for member in surf(ground, 800).surfers {
    expect member.stance is :fallen(_)
    expect 1070 < (member.track.last()?.x else 0.0) < 1105
  }
}

test "with no river to wait in, the surfers wait on the lowest ground" {
  dry = Estuary(List.filled_by(grid.cell_count, cell => if cell / grid.columns == 30 {
    100_000
  } else {
    300_000
  }))

  expect Crew(dry.mud.heights, dry.mud.natural).surfers.all(member => member.place.y == 305)
}

// The ground is in decimeters. A straight river fills rows 60 to 79, and has a bar across it
// between the lineup and the sea. The fields on either side are above any tide.
type Bed = Int where -30 <= it <= 25
type PondRow = Int where 0 <= it < 58
data Pond { is_south: Bool, row: PondRow, breadth: u8, floor: Bed }

fn lineup(bed: Bed, bar: Bed, ponds: [Pond]) -> List<Place> {
  var ground: List<Height> = List.filled_by(grid.cell_count, cell => {
    is_river = 60 <= cell / grid.columns < 80
    i32(10_000 * (if not is_river { 35 } else if cell % grid.columns == 40 { bar } else { bed }))
  })

  natural = ground
  for pond in ponds {
    for row in pond.row..=min(pond.row + Int(pond.breadth), 58) {
      for column in 70..100 {
        ground[grid.cell_at(column, if pond.is_south { row + 81 } else { row })] =
          i32(10_000 * pond.floor)
      }
    }
  }

  Crew(ground, natural).surfers.map(member => member.place)
}

test "the surfers wait in the river, however it's shoaled and whatever ponds lie beside it" (
  bed: Bed,
  bar: Bed,
  ponds: List<Pond>,
) {
  set_time_limit(5m)
  places = lineup(bed, bar, ponds)
  expect places.all(place => 600 < place.y < 800)
  expect places == lineup(bed, bed, [])
}
