// A bar for each surfer's ride, on a scale from the sea to the head of the river.
import ../rules/crew { Member }
import ../rules/game { Game }
import ../rules/grid { Place }
import ../rules/surfer

// `start` and `end` are meters from the sea, and `earlier_end` is the same for the tide before.
pub data Ride {
  key member: Member,
  start: F64,
  end: F64,
  earlier_end: F64?,
  meters: Int,
  is_up: Bool,
}

// At low water, these are still the rides of the tide that has gone.
pub fn latest(game: Game) -> List<Ride> {
  newest = game.newest_tide()
  Member.all.map(member => {
    rider = game.crew.surfers[Int(member)]
    track = if newest == game.tide_number() { rider.track } else { logged(game, newest, member) }
    Ride {
      member,
      start: track.first()?.x else 0.0,
      end: track.last()?.x else 0.0,
      earlier_end: logged(game, newest - 1, member).last()?.x,
      meters: surfer.meters_upriver(track),
      is_up: rider.is_riding(),
    }
  })
}

fn logged(game: Game, tide_number: Int, member: Member) -> List<Place> {
  entry = game.entries.get(tide_number - 1) else return []
  entry.tracks[Int(member)]
}

fn percent(meters: F64) -> F64 { (meters / grid.width * 1000).round() / 10 }

pub view Rides(rides: List<Ride>) {
  <ul class="rides panel" aria-label="Rides">
    for ride in rides {
      color = ride.member.color
      <li class.up={ride.is_up}>
        <span>{ride.member.title}</span>
        <div class="bar">
          <div
            style.margin-left="{percent(ride.start)}%"
            style.width="{percent(ride.end - ride.start)}%"
            style.background-color="rgb({color >> 16} {(color >> 8) & 255} {color & 255})"
          ></div>
          if ride.earlier_end is some(x) { <i style.left="{percent(x)}%"></i> }
        </div>
        <span class="meters">"{ride.meters.with_commas()} m"</span>
      </li>
    }
  </ul>
}
