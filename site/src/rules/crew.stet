// The surfers who wait in the lower estuary for each tide.
import shading
import vectors { vec2 }
import ./estuary { Estuary }
import ./grid { Place }
import ./lineup
import ./mud { Mud }
import ./steering
import ./surfer { Surfer }

pub table Member | title: Str | color: u32 {
  mara           | "Mara"     | 0xff5a4a
  idris          | "Idris"    | 0xffd23c
  yuki           | "Yuki"     | 0xff6ad5
  tomas          | "Tomas"    | 0xa6f545
  nia            | "Nia"      | 0xff9430
  sol            | "Sol"      | 0xb58cff
}

// Another seed would change every ride.
const weaving_seed = 16

// Nothing here knows which tide it is, so the same ground always gives the same rides.
pub type Crew { pub readonly surfers: List<Surfer> }
  claim @surfers.size == Member.all.size

// Each has their own place in the lineup. `surfers` is in the order of `Member.all`.
pub fn Crew.new(mud: Mud) -> Crew {
  claim every member in result.surfers { member.stance is :waiting }

  Crew { surfers: lineup.places(mud, Member.all.size).map(place => Surfer(place)) }
}

pub fn Crew.step(edit self, estuary: Estuary) {
  claim every member in @surfers { member.is_fairly_up(estuary) }
  claim every index, member in @surfers { member.is_a_step_from((old @surfers)[index]) }
  claim every index, member in @surfers { member.is_up_if_able((old @surfers)[index], estuary) }
  claim every index, member in @surfers { member.is_fairly_down((old @surfers)[index], estuary) }

  riders = @riders()
  for index, edit member in @surfers {
    member.step(estuary, match member.stance {
      :waiting => vec2(0.0, 0.0)
      :riding(_) => steering.ride(estuary, member, riders, whim(index, estuary.seconds))
      :fallen(_) => steering.swim(estuary, member)
    })
  }
}

// Each rider weaves to a rhythm of their own.
fn whim(member: Int, seconds: F64) -> F64 {
  style = F64(shading.random(weaving_seed + member))
  (seconds * (0.14 + style * 0.1) + style * 40).sin() * 1.3
}

fn Crew.riders(self) -> List<Place> {
  @surfers.filter_map(member => if member.is_riding() { member.place } else { none })
}

// The middle of the riders, if anyone is up.
pub fn Crew.pack(self) -> Place? {
  riders = @riders()
  if riders.is_empty() { return none }

  var sum = vec2(0.0, 0.0)
  for place in riders { sum += place }
  sum / F64(riders.size)
}
