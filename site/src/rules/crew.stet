// The surfers who wait in the lower estuary for each tide.
import shading
import vectors { vec2 }
import ./estuary { Estuary }
import ./grid { Place }
import ./steering
import ./surfer { Surfer }

pub const names: List<Text> = ["Mara", "Idris", "Yuki", "Tomas", "Nia", "Sol"]

// The first surfer waits this many meters from the sea, and each of the others a little further up.
const lineup_x = 740.0
const lineup_gap = 12.0

// Each tide has its own `seed`, so that nobody takes quite the same line twice.
pub type Crew { pub readonly surfers: List<Surfer>, seed: Int }

pub fn Crew.new(estuary: Estuary, seed: Int) -> Crew {
  surfers = List.filled_by(names.size, member => {
    turn = (member + seed).floor_mod(names.size)
    Surfer(
      waiting_place(
        estuary,
        lineup_x + F64(turn * 5 % names.size) * lineup_gap,
        (F64(turn) + 1.5) / F64(names.size + 2),
      )
    )
  })

  Crew { surfers, seed }
}

// The place that's this share of the way across the water at `x`, or the lowest if there's none.
fn waiting_place(estuary: Estuary, x: F64, share: F64) -> Place {
  across = List.filled_by(grid.rows, row => grid.cell_at(grid.column_under(x), row))
  deep = across.filter(cell => grid.to_meters(estuary.mud.heights[cell]) < -0.4)
  chosen = deep.get((share * F64(deep.size)).to_int_clamped())
    else across.min_by(cell => estuary.mud.heights[cell])
    else panic("the map has no rows")
  grid.center(chosen)
}

pub fn Crew.step(edit self, estuary: Estuary) {
  claim every member in @surfers { member.is_fairly_up(estuary) }

  riders = @surfers.filter_map(member => if member.is_riding() { member.place } else { none })
  for index, edit member in @surfers {
    member.step(estuary, match member.stance {
      :waiting => vec2(0.0, 0.0)
      :riding(_) =>
        steering.ride(estuary, member, riders, whim(@seed * 16 + index, estuary.seconds))
      :fallen => steering.swim(estuary, member)
    })
  }
}

// Each rider weaves to a rhythm of their own.
fn whim(seed: Int, seconds: F64) -> F64 {
  style = F64(shading.random(seed))
  (seconds * (0.14 + style * 0.1) + style * 40).sin() * 1.3
}

// The rider who's furthest upriver, if anyone is up.
pub fn Crew.leader(self) -> Place? {
  @surfers
    .filter_map(member => if member.is_riding() { member.place } else { none })
    .max_by(place => place.x)
}
