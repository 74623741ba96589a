// What's remembered of each tide, to compare with the next.
import ./crew { Crew }
import ./ending { Ending }
import ./grid { Place }
import ./surfer

// A rider who gets this far from the sea has ridden the whole river.
pub const finish_x = 3100.0

// `tracks` and `endings` have one for each of the crew. `reach` is the furthest that anyone got from
// the sea, and `total_meters` is all of their rides together.
pub data Entry {
  key number: Int,
  tracks: List<List<Place>>,
  endings: List<Ending>,
  reach: Place?,
  best_surfer: Text,
  best_meters: Int,
  total_meters: Int,
  finishers: Int,
  moved_liters: Int,
}

pub spec fn Entry.counts_finishers(self) -> Bool {
  @finishers == @tracks.count(track => track.last() is some(end) and end.x >= 3100)
}

pub fn Entry.new(number: Int, team: Crew, moved_liters: Int) -> Entry {
  claim result.counts_finishers()

  rides = team.surfers.map(member => surfer.meters_upriver(member.track))
  best_meters = rides.max() else 0
  tracks = team.surfers.map(member => member.track)
  ends = team.surfers.filter_map(member => member.track.last())
  Entry {
    number,
    tracks,
    endings: team.surfers.map(member => Ending.of(member)),
    reach: ends.max_by(end => end.x),
    best_surfer: if best_meters > 0 and rides.find(best_meters) is some(index) {
      crew.Member.all[index].title
    } else {
      "Nobody"
    },
    best_meters,
    total_meters: rides.sum(),
    finishers: tracks.count(track => track.last() is some(end) and end.x >= finish_x),
    moved_liters,
  }
}

// The tide on which the crew rode furthest in all. A later one has to beat it, and not just tie.
pub fn record(entries: [Entry]) -> read Entry? {
  claim (result is none) == entries.is_empty()
  claim if result is some(best) {
    every entry in entries { entry.total_meters <= best.total_meters }
  }

  most = try entries.map(entry => entry.total_meters).max()
  entries.first_where(entry => entry.total_meters == most)
}
