import ./estuary { Estuary }

// One liter is moved, in the map's last cells, which are the last to be compared.
type Nudge = Int where 0 <= it < 3
type Nudges = List<Nudge> where it.size <= 8

test "each tide keeps its ground, and is marked with the earliest that had it" (nudges: Nudges) {
  set_time_limit(5m)
  flat = Estuary(List.filled(grid.cell_count, 100_000))
  var entries = List<Entry>()
  team = Crew(flat.mud)
  for index, nudge in nudges {
    var ground = copy flat.mud
    ground.dredge(grid.cell_count - 1, 1)
    ground.dump(grid.cell_count - 1 - nudge, 1)
    entry = Entry(entries, team, ground)
    expect entry.number == index + 1 and entry.ground.value == ground
    expect entry.same_ground_as == nudges[..index].find(nudge).map(first => first + 1)
    entries.push(entry)
  }
}
