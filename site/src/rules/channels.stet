// Tells which water joins the sea, which is the river, and which is a landlocked pit.
import ./grid { Cell, Column, Row }
import ./mud { Mud }

// Water that lies across a column from one bank to the next, in the rows `start..end`.
pub data Channel { column: Column, start: Int, end: Int }

pub fn Channel.width(self) -> Int { @end - @start }

pub fn Channel.middle(self) -> Row { @end - 1 - @width() / 2 }

pub fn Channel.cells(self) -> List<Cell> {
  List.filled_by(@width(), k => grid.cell_at(@column, @start + k))
}

// The channels that the sea would fill if it stood at this level, in each column from north to
// south. Low water's level is 0.
pub fn of_sea(mud: Mud, level: i32) -> List<List<Channel>> {
  var sea = List.filled(grid.columns, List<Channel>())
  for body in bodies_of_water(mud, level) {
    if body.joins_sea() { body.add_to(edit sea) }
  }

  for edit across in sea { across.sort_by(channel => channel.start) }
  sea
}

// The river's channels at low water, in each column from north to south.
pub fn of_river(mud: Mud) -> List<List<Channel>> {
  var river = List.filled(grid.columns, List<Channel>())

  // A banked-off pool is only told from the river by the longer stretch that runs beside it. So
  // the longest water is judged first, or the pool would find nothing there, and be let in.
  for body in bodies_of_water(mud, 0).sorted_by(body => -body.length()) {
    if body.is_river(mud, river) { body.add_to(edit river) }
  }

  for edit across in river { across.sort_by(channel => channel.start) }
  river
}

// Channels that all join one another, and reach from the column `west` to the column `east`.
data Body { channels: List<Channel>, west: Column, east: Column }

fn Body.length(self) -> Int { @east - @west + 1 }

fn Body.add_to(self, edit by_column: List<List<Channel>>) {
  for channel in @channels { by_column[channel.column].push(channel) }
}

// `longer` has the parts of the river that have been found so far.
fn Body.is_river(self, mud: Mud, longer: [List<Channel>]) -> Bool {
  @joins_sea()
    or @reaches_head(mud)
    or @spans_natural_bed(mud)
    or (@has_untouched_bed(mud) and not @is_half_beside(longer))
}

fn Body.joins_sea(self) -> Bool { @west == 0 }

// A pit in a field may touch the map's eastern edge too, but not in the river's bed.
fn Body.reaches_head(self, mud: Mud) -> Bool {
  @east == grid.columns - 1 and @bed_covered(mud, @east) > 0
}

// Whether it covers all of the natural bed in some column, as a stretch between two dams does.
fn Body.spans_natural_bed(self, mud: Mud) -> Bool {
  for column in reverse @west..=@east {
    covered = @bed_covered(mud, column)
    if covered > 0 and covered == bed_width(mud, column) { return true }
  }

  false
}

// A stretch that has been narrowed still has some, unlike a pit in dumped mud.
fn Body.has_untouched_bed(self, mud: Mud) -> Bool {
  @channels.any(channel => channel.cells().any(cell => mud.heights[cell] == mud.natural[cell]))
}

// Whether the river runs beside at least half of it, as it does beside a pool that's banked off.
fn Body.is_half_beside(self, river: [List<Channel>]) -> Bool {
  columns_beside = river[@west..@east + 1].count(across => not across.is_empty())
  2 * columns_beside >= @length()
}

// How many of a column's cells were under water before anyone dug.
fn bed_width(mud: Mud, column: Column) -> Int {
  grid.cells_across(column).count(cell => mud.natural[cell] < 0)
}

// How many of those it covers.
fn Body.bed_covered(self, mud: Mud, column: Column) -> Int {
  across = @channels.filter(channel => channel.column == column)
  across.flat_map(channel => channel.cells()).count(cell => mud.natural[cell] < 0)
}

// All the ground that's below this level, in the pieces that water would join.
fn bodies_of_water(mud: Mud, level: i32) -> List<Body> {
  var left = List.filled_by(grid.columns, column => channels_across(mud, level, column))
  var bodies = List<Body>()
  for west in 0..grid.columns {
    while left[west].pop() is some(first) {
      var body = Body { channels: [], west, east: west }, to_try: List<Channel> = [first]
      while to_try.pop() is some(channel) {
        body.channels.push(channel)
        body.east = max(body.east, channel.column)
        for next in [channel.column - 1, channel.column + 1] {
          if not (0 <= next < grid.columns) { continue }
          to_try.append(left[next].filter(other => other.overlaps(channel)))
          left[next].retain(other => not other.overlaps(channel))
        }
      }

      bodies.push(body)
    }
  }

  bodies
}

fn Channel.overlaps(self, other: Channel) -> Bool { @start < other.end and other.start < @end }

fn channels_across(mud: Mud, level: i32, column: Column) -> List<Channel> {
  var across = List<Channel>(), start = 0
  for row in 0..=grid.rows {
    if row < grid.rows and mud.heights[grid.cell_at(column, row)] < level { continue }
    if row > start { across.push(Channel { column, start, end: row }) }
    start = row + 1
  }

  across
}
