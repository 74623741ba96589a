// The surfers who wait in the lower estuary for each tide.
import shading
import vectors { vec2 }
import ./estuary { Estuary }
import ./grid { Cell, Place }
import ./mud { Height }
import ./steering
import ./surfer { Surfer }
import ./tide

pub table Member | title: Str | color: u32 {
  mara           | "Mara"     | 0xff5a4a
  idris          | "Idris"    | 0xffd23c
  yuki           | "Yuki"     | 0xff6ad5
  tomas          | "Tomas"    | 0xa6f545
  nia            | "Nia"      | 0xff9430
  sol            | "Sol"      | 0xb58cff
}

// The surfers wait in two rows, of which the first is this many meters from the sea.
pub const lineup_x = 840.0
const lineup_gap = 30.0

// Another seed would change every ride.
const weaving_seed = 16

// Nothing here knows which tide it is, so the same ground always gives the same rides.
pub type Crew { pub readonly surfers: List<Surfer> }
  claim @surfers.size == Member.all.size

// Each has their own place in the lineup. `surfers` is in the order of `Member.all`.
pub fn Crew.new(ground: [Height], natural: [Height]) -> Crew {
  size = Member.all.size
  lines = [lineup_x, lineup_x + lineup_gap].map(
    x => tide.way_across(ground, natural, grid.column_under(x))
  )
  surfers = List.filled_by(size, member => {
    slot = (member + 1) % size
    Surfer(waiting_place(ground, lines[slot % 2], (F64(slot) + 1.5) / F64(size + 2)))
  })

  Crew { surfers }
}

// The place that's this share of the way across the water, or the lowest if there's none.
fn waiting_place(ground: [Height], across: [Cell], share: F64) -> Place {
  deep = across.filter(cell => grid.to_meters(ground[cell]) < -0.4)
  chosen = deep.get((share * F64(deep.size)).to_int_clamped())
    else across.min_by(cell => ground[cell])
    else panic("the tide has some way across every column")
  grid.center(chosen)
}

pub fn Crew.step(edit self, estuary: Estuary) {
  claim every member in @surfers { member.is_fairly_up(estuary) }
  claim every index, member in @surfers { member.is_a_step_from((old @surfers)[index]) }
  claim every index, member in @surfers { member.is_up_if_able((old @surfers)[index], estuary) }
  claim every index, member in @surfers { member.is_fairly_down((old @surfers)[index], estuary) }

  riders = @riders()
  for index, edit member in @surfers {
    member.step(estuary, match member.stance {
      :waiting => vec2(0.0, 0.0)
      :riding(_) => steering.ride(estuary, member, riders, whim(index, estuary.seconds))
      :fallen(_) => steering.swim(estuary, member)
    })
  }
}

// Each rider weaves to a rhythm of their own.
fn whim(member: Int, seconds: F64) -> F64 {
  style = F64(shading.random(weaving_seed + member))
  (seconds * (0.14 + style * 0.1) + style * 40).sin() * 1.3
}

fn Crew.riders(self) -> List<Place> {
  @surfers.filter_map(member => if member.is_riding() { member.place } else { none })
}

// The middle of the riders, if anyone is up.
pub fn Crew.pack(self) -> Place? {
  riders = @riders()
  if riders.is_empty() { return none }

  var sum = vec2(0.0, 0.0)
  for place in riders { sum += place }
  sum / F64(riders.size)
}
