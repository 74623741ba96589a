// Where a surfer tries to go. Nothing here can keep a surfer up, so it's free to be rough.
import vectors { Vec2, vec2 }
import ./estuary { Estuary }
import ./front
import ./grid { Place }
import ./surfer { Surfer }

// These are in meters a second.
const fastest_pace = 11.0
const fastest_carve = 4.5

// How many meters along the wave a surfer looks, and how near another rider is too near.
const glance = 28.0
const elbow_room = 30.0

// The wave near a place. `forward` is the way that it's traveling, and `pocket` is its steepest
// part. `quality` runs from 0.0, where there's no wave, to 1.0, where it has steepness to spare.
data Face { forward: Vec2<F64>, speed: F64, pocket: Place, quality: F64 }

fn face_near(estuary: Estuary, place: Place) -> Face {
  var forward = vec2(0.0, 0.0), offset = vec2(0.0, 0.0), speed = 0.0, total = 1e-9
  for k in 0..25 {
    cell = grid.cell_under(place + vec2(F64(k % 5 - 2), F64(k / 5 - 2)) * grid.cell_meters)
    here = front.at(estuary, cell)
    if here.depth < front.least_depth or not here.is_moving_upstream() { continue }

    toward = grid.center(cell) - place
    weight = here.steepness().length_squared() * (-toward.length_squared() / 400).exp()
    forward += here.steepness() * weight
    offset += toward * weight
    speed += here.speed() * weight
    total += weight
  }

  Face {
    forward: forward.normalize_or_zero(),
    speed: speed / total,
    pocket: place + offset / total,
    quality: total / (total + 9),
  }
}

// A rider keeps pace with the wave, and carves along it toward its better part and away from other
// riders. `whim` is the wish, from -1.0 to 1.0, to go left or right for the fun of it.
pub fn ride(estuary: Estuary, rider: Surfer, others: [Place], whim: F64) -> Vec2<F64> {
  face = face_near(estuary, rider.place)
  right = face.forward.perpendicular()
  better =
    prospect(estuary, rider.place, right, face) - prospect(estuary, rider.place, right * -1.0, face)
  urge = better * 2.2 + crowding(rider.place, others).dot(right) + whim * face.quality.powi(2)
  sideways = rider.velocity.dot(right).clamp(-fastest_carve, fastest_carve)
  carve = sideways * 0.9 + urge.clamp(-1.0, 1.0) * fastest_carve * 0.1
  catching_up = (face.pocket - rider.place).dot(face.forward) * 0.6
  pace = (face.speed * 0.8 + catching_up).clamp(0.0, fastest_pace)
  fend_off(estuary, rider.place, face.forward * pace + right * carve)
}

// Turns by the smallest angle that keeps the board off the bank, if any does.
fn fend_off(estuary: Estuary, place: Place, velocity: Vec2<F64>) -> Vec2<F64> {
  for angle in [0.0, 0.25, -0.25, 0.5, -0.5, 0.75, -0.75] {
    turned = velocity.rotate(vec2(angle.cos(), angle.sin()))
    ahead = turned.normalize_or_zero()
    if [10.0, 28.0, 50.0].all(meters => is_afloat(estuary, place + ahead * meters)) {
      return turned
    }
  }

  velocity
}

// How good the wave is to one side, less a penalty for each patch of land that's coming up there.
fn prospect(estuary: Estuary, place: Place, side: Vec2<F64>, face: Face) -> F64 {
  there = place + side * glance
  landfalls =
    [15.0, 35.0, 55.0, 75.0].count(ahead => not is_afloat(estuary, there + face.forward * ahead))
  face_near(estuary, there).quality - F64(landfalls) * 0.12
}

fn crowding(place: Place, others: [Place]) -> Vec2<F64> {
  var push = vec2(0.0, 0.0)
  for other in others {
    push += (place - other).normalize_or_zero()
      * max(1 - (place - other).length() / elbow_room, 0.0)
  }

  push * 1.6
}

// A fallen surfer drifts with the current, and stands up in the shallows.
pub fn swim(estuary: Estuary, swimmer: Surfer) -> Vec2<F64> {
  current = estuary.flow.current(grid.cell_under(swimmer.place))
  velocity = swimmer.velocity.mix(current * 0.3, 0.12)
  if is_afloat(estuary, swimmer.place + velocity.normalize_or_zero() * 12.0) {
    velocity
  } else {
    velocity * 0.0
  }
}

fn is_afloat(estuary: Estuary, place: Place) -> Bool {
  0 < place.x < grid.width
    and 0 < place.y < grid.height
    and estuary.water.depths[grid.cell_under(place)] >= front.least_depth
}
