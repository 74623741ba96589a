// Tells the river from landlocked pits, as the water lies at low water. `ground` has the heights as
// they are, and `natural` has them as they were before anyone dug.
import ./grid { Cell, Column, Row }
import ./mud { Height }

// Water that lies across a column from one bank to the next, in the rows `start..end`.
pub data Channel { column: Column, start: Int, end: Int }

pub fn Channel.width(self) -> Int { @end - @start }

pub fn Channel.middle(self) -> Row { @end - 1 - @width() / 2 }

pub fn Channel.cells(self) -> List<Cell> {
  List.filled_by(@width(), k => grid.cell_at(@column, @start + k))
}

// The river's channels in each column, from north to south.
pub fn of_river(ground: [Height], natural: [Height]) -> List<List<Channel>> {
  var river = List.filled(grid.columns, List<Channel>())
  for body in bodies_of_water(ground).sorted_by(body => -body.length()) {
    if body.is_river(ground, natural, river) {
      for channel in body.channels { river[channel.column].push(channel) }
    }
  }

  for edit across in river { across.sort_by(channel => channel.start) }
  river
}

// Channels that all join one another, and reach from the column `west` to the column `east`.
data Body { channels: List<Channel>, west: Column, east: Column }

fn Body.length(self) -> Int { @east - @west + 1 }

// `longer` has the parts of the river that have been found so far.
fn Body.is_river(self, ground: [Height], natural: [Height], longer: [List<Channel>]) -> Bool {
  if @west == 0 { return true }

  // It reaches the river's head, or else it spans the natural bed somewhere between two dams.
  for column in reverse @west..=@east {
    covered = @bed_in(column, natural).size
    if column == grid.columns - 1 and covered > 0 { return true }
    if 0 < covered == grid.cells_across(column).count(cell => natural[cell] < 0) { return true }
  }

  // A stretch that has been narrowed still has some of its bed, unlike a pit in dumped mud. So has
  // a pool that's banked off, but the river runs beside that.
  @channels.any(channel => channel.cells().any(cell => ground[cell] == natural[cell]))
    and 2 * longer[@west..@east + 1].count(across => across.is_empty()) > @length()
}

// Its cells in a column that were under water before anyone dug.
fn Body.bed_in(self, column: Column, natural: [Height]) -> List<Cell> {
  across = @channels.filter(channel => channel.column == column)
  across.flat_map(channel => channel.cells()).filter(cell => natural[cell] < 0)
}

fn bodies_of_water(ground: [Height]) -> List<Body> {
  var left = List.filled_by(grid.columns, column => channels_across(ground, column))
  var bodies = List<Body>()
  for west in 0..grid.columns {
    while left[west].pop() is some(first) {
      var body = Body { channels: [], west, east: west }, to_try: List<Channel> = [first]
      while to_try.pop() is some(channel) {
        body.channels.push(channel)
        body.east = max(body.east, channel.column)
        for next in [channel.column - 1, channel.column + 1] {
          if not (0 <= next < grid.columns) { continue }
          to_try.append(left[next].filter(other => other.overlaps(channel)))
          left[next].retain(other => not other.overlaps(channel))
        }
      }

      bodies.push(body)
    }
  }

  bodies
}

fn Channel.overlaps(self, other: Channel) -> Bool { @start < other.end and other.start < @end }

fn channels_across(ground: [Height], column: Column) -> List<Channel> {
  var across = List<Channel>(), start = 0
  for row in 0..=grid.rows {
    if row < grid.rows and ground[grid.cell_at(column, row)] < 0 { continue }
    if row > start { across.push(Channel { column, start, end: row }) }
    start = row + 1
  }

  across
}
