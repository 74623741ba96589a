// The table of tides so far, and the rides of the one that's picked.
import fields
import extra/data_table { column }
import ../rules/game { Game }
import ../rules/logbook { Entry }
import ../session { Command }
import ./controls
import ./rides { Ride }

pub data Line {
  tide: Int,
  total: Int,
  longest: Int,
  surfer: Text,
  finishers: Int,
  mud: Int,
  is_record: Bool,
  same_ground_as: Int?,
}

pub Line is fields.Fields

pub fn lines(entries: [Entry]) -> List<Line> {
  record = logbook.record(entries)?.number
  entries.map(entry => Line {
    tide: entry.number,
    total: entry.total_meters,
    longest: entry.best_meters,
    surfer: entry.best_surfer,
    finishers: entry.finishers,
    mud: entry.moved_liters / 1000,
    is_record: entry.number == record and entry.total_meters > 0,
    same_ground_as: entry.same_ground_as,
  })
}

pub data Picked { tide: Int, rides: List<Ride>, can_show: Bool, can_use: Bool }

pub fn picked(game: Game, tide_number: Int?) -> Picked? {
  entry = try game.entry(try tide_number)
  Picked {
    tide: entry.number,
    rides: rides.logged(entry, none),
    can_show: game.can_show(entry.number),
    can_use: game.can_use_ground(entry.number),
  }
}

pub view Logbook(rows: List<Line>, chosen: Picked?, on.choose: Command) {
  live columns = [
    column("tide", "Tide", cell_class: "tide"),
    column("total", "All rides (m)", width: 125, numeric: true),
    column("longest", "Longest (m)", width: 125, numeric: true),
    column("surfer", "By", width: 130),
    column("finishers", "Finishers", width: 110, numeric: true),
    column("mud", "Mud moved (m³)", width: 140, numeric: true),
  ]
  live tides = data_table.table(rows.reversed(), line => "{line.tide}", @columns, is_paged: false)
  live picked_tide = chosen?.tide
  live tide_count = rows.size

  // The list shrinks to make room for the rides, and its rows move when they're sorted or added to.
  task keep_picked_in_sight {
    run while @picked_tide is some(number)
    restart on @picked_tide, @tide_count, @tides.sorts

    loop {
      Window.reveal_row("tides", "{number}")

      // On a phone the row is a card, which may be taller than the list.
      Window.scroll_into_view("tide-{number}")
      await Window.wait_for(["resize"])
    }
  }

  <data_table.Table
    id="tides"
    table={@tides}
    label="Tides"
    empty="No tide has come and gone yet."
    class="tides"
  >
    view cell(line, field) {
      text = @tides.cell_text(line, field)
      if field == "tide" {
        <TideCell line={line} is_picked={chosen?.tide == line.tide}/>
      } else {
        {text.to_int()?.with_commas() else text}
      }
    }
  </data_table.Table>
  if chosen is some(tide) {
    <PickedTide key={tide.tide} chosen={tide} on.choose={on.choose(value)}/>
  } else if not rows.is_empty() {
    <p class="muted">"Pick a tide to see its rides."</p>
  }
}

view TideCell(line: Line, is_picked: Bool) {
  <button
    id="tide-{line.tide}"
    class="link row-link"
    aria-label="Tide {line.tide}"
    aria-current={if is_picked { "true" } else { none }}
    on.click={if is_picked { Window.focus("picked") } else { controls.pick(line.tide) }}
  >
    "{line.tide}"
  </button>
  if line.is_record { " " <span class="badge primary">"Record"</span> }
  if line.same_ground_as is some(first) {
    " " <span class="badge">"Same ground as tide {first}"</span>
  }
}

// This takes the focus, so that the keyboard needn't pass every other tide to get here.
view PickedTide(chosen: Picked, on.choose: Command) {
  title = "The rides of tide {chosen.tide}"

  <section id="picked" class="picked" tabindex="-1" aria-label={title} autofocus>
    <h3>{title}</h3>
    <ul>
      for ride in chosen.rides {
        <li>
          <span>{ride.member.title}</span>
          <span class="meters">"{ride.meters.with_commas()} m"</span>
          <span class="ending">{ride.ending?.title else ""}</span>
        </li>
      }
    </ul>
    <div class="row">
      <button disabled={not chosen.can_show} on.click={on.choose(:show(chosen.tide))}>
        "Show on map"
      </button>
      <button disabled={not chosen.can_use} on.click={on.choose(:use_ground(chosen.tide))}>
        "Use this ground"
      </button>
    </div>
  </section>
}
