// Where the trees, houses, sheep and boats go. They're placed once, on the ground as nature left
// it.
import shading { Vec2, random, vec2 }
import ../rules/grid
import ../rules/mud { Height }
import ./patterns { clouds }
import ./props { Kind, Prop }
import ./survey { beyond_rim, map_size }

// Each village is this far from the sea, on the north bank (-1) or the south one (1).
const villages: [(F32, F32); 4] = [(1150, -1), (1500, 1), (2250, -1), (3020, 1)]

// A window can show this many meters beyond the map's northern and southern edges.
const margin: F32 = 880

pub fn scatter(ground: [Height]) -> List<Prop> {
  homes = houses(ground)
  countryside = (sheep(ground) + trees(ground)).filter(
    wild => homes.all(home => (home.at - wild.at).length() > 24)
  )
  boats(ground) + homes + countryside
}

pub fn height_at(ground: [Height], at: Vec2) -> F64 {
  grid.to_meters(ground[grid.cell_under(at.to_f64())])
}

pub fn random_place(seed: Int) -> Vec2 { vec2(random(seed * 2), random(seed * 2 + 1)) * map_size }

fn is_farmland(ground: [Height], at: Vec2) -> Bool {
  height_at(ground, at) > 2.85 and (beyond_rim(at) < 0 or at.x > 650)
}

fn trees(ground: [Height]) -> List<Prop> {
  var all = List<Prop>()
  for seed in 0..45_000 {
    at = random_place(seed) * vec2(1, 1 + 2 * margin / map_size.y) - vec2(0, margin)
    is_wooded = clouds(at / 240 + 31) > 0.67 - shading.smoothstep(-150, 150, beyond_rim(at)) * 0.1
    if (is_wooded or seed % 70 == 0) and is_farmland(ground, at) { all.push(prop(:tree, at, seed)) }
  }

  all
}

fn sheep(ground: [Height]) -> List<Prop> {
  var all = List<Prop>()
  for seed in 0..600 {
    at = random_place(50_000 + seed / 15) + (random_place(seed) / map_size - 0.5) * vec2(80, 55)
    if is_farmland(ground, at) { all.push(prop(:sheep, at, seed)) }
  }

  all
}

// A village's houses spiral out from the first firm ground beside the river.
fn houses(ground: [Height]) -> List<Prop> {
  var all = List<Prop>()
  for (x, side) in villages {
    var green = vec2(x, map_size.y * (0.5 + side * 0.49))
    while height_at(ground, green - vec2(0, side * 150)) > 0.5
        and (green.y - map_size.y / 2) * side > -300 {
      green.y -= side * 10
    }

    for k in 1..26 {
      at = green + shading.direction(F32(k) * 2.4) * vec2(23, 15) * F32(k).sqrt()
      if height_at(ground, at) > 2.7 { all.push(prop(:house, at, all.size)) }
    }
  }

  all
}

fn boats(ground: [Height]) -> List<Prop> {
  var all = List<Prop>()
  for seed in 60_000..61_200 {
    at = random_place(seed)
    is_clear = all.all(other => (other.at - at).length() > 130)
    if -0.8 < height_at(ground, at) < -0.6 and is_clear { all.push(prop(:boat, at, seed)) }
  }

  all
}

fn prop(kind: Kind, at: Vec2, seed: Int) -> Prop {
  Prop { kind, at, variety: random(seed + 777_777) }
}
