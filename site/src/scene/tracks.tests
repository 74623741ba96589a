import vectors
import ../rules/mud { Mud }

fn entry(number: Int, total_meters: Int) -> Entry {
  track: List<Place> = [vectors.vec2(0.0, F64(number)), vectors.vec2(9.0, F64(number))]
  Entry {
    number,
    tracks: [track],
    endings: [:wave_faded],
    furthest: none,
    best_surfer: "",
    best_meters: 0,
    total_meters,
    finishers: 0,
    moved_liters: 0,
    ground: Frozen.of(Mud(List.filled(grid.cell_count, 0))),
    same_ground_as: none,
  }
}

test "the last four tides' tracks stay, and so do the record's" {
  entries = List.filled_by(7, k => entry(k + 1, if k == 1 { 900 } else { 100 }))
  expect history(entries, 7).map(segment => (segment.from.y, segment.age))
    == [(2.0, 3.0), (4.0, 3.0), (5.0, 2.0), (6.0, 1.0), (7.0, 0.0)]
}

test "a track ends in a cross if it hit the bank, and otherwise in a ring" {
  track: List<Place> = List.filled_by(3, k => vectors.vec2(F64(k) * 9, 0.0))
  all = segments([track, track, track, []], [:hit_bank, :wave_faded, :finished, :no_ride], 0)
  expect all.map(segment => segment.tip) == [:plain, :cross, :plain, :ring, :plain, :ring]
}

test "a tide that's shown is solid, over the newest one's dashes if that's another" {
  (second, newest) = (entry(2, 100), entry(7, 100))
  expect comparison(second, newest).map(segment => (segment.from.y, segment.age))
    == [(7.0, 1.0), (2.0, 0.0)]
  expect comparison(newest, newest).map(segment => (segment.from.y, segment.age)) == [(7.0, 0.0)]
}
