// What's remembered of each tide, to compare with the next.
import ./crew { Crew }
import ./ending { Ending }
import ./grid { Place }
import ./mud { Mud }
import ./surfer

// A rider who gets this far from the sea has ridden the whole river.
pub const finish_x = 3100.0

// `tracks` and `endings` have one for each of the crew. `furthest` is the end of the ride that got
// furthest from the sea, and `total_meters` is all of their rides together. `same_ground_as` is the
// first tide over this `ground`, if that was an earlier one.
pub data Entry {
  key number: Int,
  tracks: List<List<Place>>,
  endings: List<Ending>,
  furthest: Place?,
  best_surfer: Text,
  best_meters: Int,
  total_meters: Int,
  finishers: Int,
  moved_liters: Int,
  ground: Frozen<Mud>,
  same_ground_as: Int?,
}

pub spec fn Entry.counts_finishers(self) -> Bool {
  @finishers == @tracks.count(track => track.last() is some(end) and end.x >= 3100)
    and @finishers == @endings.count(ended => ended is :finished)
}

pub spec fn Entry.has_rides_of(self, other: Entry) -> Bool {
  identical(@tracks, other.tracks) and @endings == other.endings
}

// Whether a tide is marked just if an earlier one had its ground, and with the earliest of those.
pub spec fn Entry.is_marked_among(self, earlier: [Entry]) -> Bool {
  first = @same_ground_as else earlier.size + 1
  (@same_ground_as is none
      or 1 <= first <= earlier.size and earlier[first - 1].ground.heights == @ground.heights)
    and every k in 0..first - 1 { earlier[k].ground.heights != @ground.heights }
}

// The page may run all night, so tides over the same ground share one copy of it.
pub fn Entry.new(earlier: [Entry], team: Crew, mud: Mud) -> Entry {
  claim result.counts_finishers() and result.is_marked_among(earlier)

  first = earlier.find_where(entry => entry.ground.heights == mud.heights)
  rides = team.surfers.map(member => surfer.meters_upriver(member.track))
  best_meters = rides.max() else 0
  tracks = team.surfers.map(member => member.track)
  ends = team.surfers.filter_map(member => member.track.last())
  Entry {
    number: earlier.size + 1,
    tracks,
    endings: team.surfers.map(member => Ending.of(member)),
    furthest: ends.max_by(end => end.x),
    best_surfer: if best_meters > 0 and rides.find(best_meters) is some(index) {
      crew.Member.all[index].title
    } else {
      "Nobody"
    },
    best_meters,
    total_meters: rides.sum(),
    finishers: tracks.count(track => track.last() is some(end) and end.x >= finish_x),
    moved_liters: mud.moved_liters(),
    ground: if first is some(index) { earlier[index].ground } else { Frozen.of(mud) },
    same_ground_as: first.map(index => index + 1),
  }
}

// The tide on which the crew rode furthest in all. A later one has to beat it, and not just tie.
pub fn record(entries: [Entry]) -> read Entry? {
  claim (result is none) == entries.is_empty()
  claim if result is some(best) {
    every entry in entries { entry.total_meters <= best.total_meters }
  }

  most = try entries.map(entry => entry.total_meters).max()
  entries.first_where(entry => entry.total_meters == most)
}
