import ./mud { Height }
import ./terrain { Chart, Section }

// A straight river whose width goes from `mouth` to `head` in its first kilometer.
fn channel(mouth: F64, head: F64, depth: F64) -> List<Height> {
  sections = [(-100.0, mouth), (1000.0, head), (2100.0, head), (3210.0, head)].map(
    ((x, width)) => Section { x, y: 720, width, depth }
  )
  Chart { sections, features: [] }.heights()
}

// At every step, this checks each rider against the water's own levels, and not by front.stet.
fn surf(ground: List<Height>, steps: Int) -> Crew {
  var river = Estuary(ground)
  var team = Crew(river.mud)
  expect river.let_sea_in()
  for _ in 0..steps {
    river.step()
    were_up = team.surfers.map(member => member.is_riding())
    team.step(river)
    for index, member in team.surfers {
      if not member.is_riding() { continue }
      behind = river.level(grid.cell_under(member.place - vec2(20.0, 0.0)))
      expect grid.to_meters(behind) > 0.5

      // A move that was refused would leave a rider standing still, as they do only at takeoff.
      speed = member.velocity.length()
      expect speed < 12 and (speed > 0) == were_up[index]
    }
  }

  team
}

test "a shallow funnel makes a bore that carries everyone upriver" {
  set_time_limit(5m)
  team = surf(channel(1300, 300, 1.2), 700)
  expect team.surfers.all(
    member => member.is_riding() and surfer.meters_upriver(member.track) > 400
  )
  expect team.pack() is some(middle)
    and team.surfers.all(member => (member.place - middle).length() < 170)
}

test "in a deep, straight channel the tide never steepens, and passes under them" {
  set_time_limit(5m)
  team = surf(channel(500, 500, 7), 700)
  expect team.surfers.all(member => member.stance is :waiting and member.track.is_empty())
  expect team.pack() is none
}

test "a dam ends every ride, and nobody rides its echo back" {
  set_time_limit(5m)
  var ground = channel(1300, 300, 1.2)
  for row in 0..grid.rows { ground[grid.cell_at(110, row)] = 900_000 }
  for member in surf(ground, 800).surfers {
    expect member.stance is :fallen(_)
    expect 1070 < (member.track.last()?.x else 0.0) < 1105
  }
}
