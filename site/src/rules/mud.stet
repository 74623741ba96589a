// Where all of the mud is. It can only be lifted into the barge or dropped out of it, so whatever
// leaves one place has to turn up in another.
import ./grid { Cell, cell_count }

pub const barge_liters = 300_000_000

// The dredger cuts to three meters below low water, and a bank can be piled five above it.
pub const deepest_cut = -300_000
pub const highest_bank = 500_000

// The ground's height above low water, in liters to a cell.
pub type Height = i32 where -1_000_000 <= it <= 1_000_000
pub type Load = i32 where 0 <= it <= barge_liters

// `natural` is the ground as it was before anyone dug.
pub type Mud {
  pub readonly natural: List<Height>,
  pub readonly heights: List<Height>,
  pub readonly barge: Load,
} where natural.size == cell_count and heights.size == cell_count
  claim @barge + @heights.sum(height => Int(height)) == @natural.sum(height => Int(height))

pub fn Mud.new(natural: List<Height>) -> Mud {
  require natural.size == cell_count

  Mud { natural, heights: natural, barge: 0 }
}

// Takes as much of `liters` as the dredger can cut and the barge can hold.
pub fn Mud.dredge(edit self, cell: Cell, liters: Load) {
  claim never panics
  claim 0 <= @barge - old @barge <= liters
  claim @barge - old @barge == liters or @barge == barge_liters or @heights[cell] <= -300_000
  claim @heights[cell] >= min(old @heights[cell], -300_000)
  claim @heights[cell] == old @heights[cell] - (@barge - old @barge)
  claim is_same_elsewhere(self, old self, cell)

  cuttable = max(@heights[cell] - deepest_cut, 0)
  moved = min(liters, min(cuttable, barge_liters - @barge))
  @heights[cell] -= moved
  @barge += moved
}

// Drops as much of `liters` as the barge has and the bank can bear.
pub fn Mud.dump(edit self, cell: Cell, liters: Load) {
  claim never panics
  claim 0 <= old @barge - @barge <= liters
  claim old @barge - @barge == liters or @barge == 0 or @heights[cell] >= 500_000
  claim @heights[cell] <= max(old @heights[cell], 500_000)
  claim @heights[cell] == old @heights[cell] + (old @barge - @barge)
  claim is_same_elsewhere(self, old self, cell)

  room = max(highest_bank - @heights[cell], 0)
  moved = min(liters, min(room, @barge))
  @heights[cell] += moved
  @barge -= moved
}

// Brings these cells back to their natural heights. The barge takes what's lowered and gives what's
// filled, so a hollow is only left if it's empty, and a heap if it's full.
pub fn Mud.restore(edit self, cells: Set<Cell>) {
  claim @is_restored_from(old self)
  claim every cell: Cell { cells.has(cell) or @heights[cell] == (old @heights)[cell] }
  claim every cell in cells { @is_done_with(cell) }

  // A heap may fill a hollow that came before it, which makes room for another heap.
  while cells.any(cell => @surplus_to_load(cell) != 0) {
    for cell in cells {
      moved = @surplus_to_load(cell)
      @heights[cell] -= moved
      @barge += moved
    }
  }
}

// As much of a heap as the barge has room for. For a hollow, it's minus what the barge can give.
fn Mud.surplus_to_load(self, cell: Cell) -> i32 {
  (@heights[cell] - @natural[cell]).clamp(-@barge, barge_liters - @barge)
}

// No cell has gone further from its natural height, or past it.
pub spec fn Mud.is_restored_from(self, earlier: Mud) -> Bool {
  @natural == earlier.natural and every cell: Cell {
    earlier.heights[cell] <= @heights[cell] <= @natural[cell]
      or @natural[cell] <= @heights[cell] <= earlier.heights[cell]
  }
}

pub proof fn restoring_adds_up(first: Mud, second: Mud, third: Mud) {
  require second.is_restored_from(first) and third.is_restored_from(second)
  claim third.is_restored_from(first)
}

// The cell is at its natural height, or else it's a hollow and the barge is empty, or a heap and
// the barge is full.
pub spec fn Mud.is_done_with(self, cell: Cell) -> Bool {
  (@heights[cell] >= @natural[cell] or @barge == 0)
    and (@heights[cell] <= @natural[cell] or @barge == barge_liters)
}

spec fn is_same_elsewhere(now: Mud, before: Mud, cell: Cell) -> Bool {
  now.natural == before.natural
    and every other: Cell { other == cell or now.heights[other] == before.heights[other] }
}

// How many liters lie somewhere that nature didn't put them.
pub fn Mud.moved_liters(self) -> Int {
  var moved = 0
  for cell, height in @heights { moved += max(height - @natural[cell], 0) }
  moved
}
