// A bar for each surfer's ride, on a scale from the sea to the head of the river.
import ../rules/crew { Member }
import ../rules/ending { Ending }
import ../rules/game { Game }
import ../rules/grid { Place }
import ../rules/logbook { Entry }
import ../rules/surfer

// `start` and `end` are meters from the sea, and `compared_end` is the same for another tide.
pub data Ride {
  key member: Member,
  start: F64,
  end: F64,
  compared_end: F64?,
  meters: Int,
  ending: Ending?,
  is_up: Bool,
}

// At low water, these are still the rides of the tide that has gone.
pub fn latest(game: Game) -> List<Ride> {
  newest = game.newest_tide()
  if game.entry(newest) is some(entry) { return logged(entry, game.entry(newest - 1)) }

  Member.all.map(member => {
    rider = game.crew.surfers[Int(member)]
    ride = Ride(member, rider.track, ending.so_far(rider), game.entry(newest - 1))
    Ride { ..ride, is_up: rider.is_riding() }
  })
}

pub fn logged(entry: Entry, compared: read Entry?) -> List<Ride> {
  Member.all.map(
    member => Ride(member, entry.tracks[Int(member)], entry.endings[Int(member)], compared)
  )
}

fn Ride.new(member: Member, track: [Place], ended: Ending?, compared: read Entry?) -> Ride {
  Ride {
    member,
    start: track.first()?.x else 0.0,
    end: track.last()?.x else 0.0,
    compared_end: if compared is some(other) { other.tracks[Int(member)].last()?.x } else { none },
    meters: surfer.meters_upriver(track),
    ending: ended,
    is_up: false,
  }
}

fn percent(meters: F64) -> F64 { (meters / grid.width * 1000).round() / 10 }

pub view Rides(rides: List<Ride>) {
  <ul class="rides panel" aria-label="Rides">
    for ride in rides {
      color = ride.member.color
      <li class.up={ride.is_up}>
        <span>{ride.member.title}</span>
        <div class="bar">
          <div
            style.margin-left="{percent(ride.start)}%"
            style.width="{percent(ride.end - ride.start)}%"
            style.background-color="rgb({color >> 16} {(color >> 8) & 255} {color & 255})"
          ></div>
          if ride.compared_end is some(x) { <i style.left="{percent(x)}%"></i> }
        </div>
        <span class="meters">"{ride.meters.with_commas()} m"</span>
        <span class="ending">{ride.ending?.title else ""}</span>
      </li>
    }
  </ul>
}
