// The table of tides so far.
import fields
import extra/data_table { column }
import ../rules/logbook { Entry }

pub data Line {
  tide: Int,
  total: Int,
  longest: Int,
  surfer: Text,
  finishers: Int,
  mud: Int,
  is_record: Bool,
  same_ground_as: Int?,
}

pub Line is fields.Fields

pub fn lines(entries: [Entry]) -> List<Line> {
  record = logbook.record(entries)?.number
  entries.map(entry => Line {
    tide: entry.number,
    total: entry.total_meters,
    longest: entry.best_meters,
    surfer: entry.best_surfer,
    finishers: entry.finishers,
    mud: entry.moved_liters / 1000,
    is_record: entry.number == record and entry.total_meters > 0,
    same_ground_as: entry.same_ground_as,
  })
}

pub view Logbook(rows: List<Line>) {
  live columns = [
    column("tide", "Tide", cell_class: "tide"),
    column("total", "All rides (m)", width: 115, numeric: true),
    column("longest", "Longest (m)", width: 115, numeric: true),
    column("surfer", "By", width: 120),
    column("finishers", "Finishers", width: 95, numeric: true),
    column("mud", "Mud moved (m³)", width: 140, numeric: true),
  ]
  live tides = data_table.table(rows.reversed(), line => "{line.tide}", @columns, is_paged: false)

  <data_table.Table
    table={@tides}
    label="Tides"
    empty="No tide has come and gone yet."
    style.max-height="60vh"
  >
    view cell(line, field) {
      text = @tides.cell_text(line, field)
      {text.to_int()?.with_commas() else text}
      if field == "tide" and line.is_record { " " <span class="badge primary">"Record"</span> }
      if field == "tide" and line.same_ground_as is some(first) {
        " " <span class="badge">"Same ground as tide {first}"</span>
      }
    }
  </data_table.Table>
}
