// Where all of the water is. Other modules can only move it by these methods, so whatever they ask
// for, none is made or lost, and no depth goes below zero.
import ./grid { Cell, cell_count }

pub const total_liters = 100_000_000_000

// This is twenty meters of water, which is far more than any tide brings.
const fullest = 2_000_000

pub type Depth = i32 where 0 <= it <= fullest

// `offshore` is the open sea, beyond the edge of the map.
pub type Water { pub readonly depths: List<Depth>, pub readonly offshore: Size }
  where depths.size == cell_count
  claim @offshore + @depths.sum(depth => Int(depth)) == total_liters

// The map begins dry.
pub fn Water.new() -> Water {
  Water { depths: List.filled(cell_count, 0), offshore: total_liters }
}

// Whether a cell is dry, and so are all of its neighbors.
pub spec fn Water.is_far_from(self, cell: Cell) -> Bool {
  every other: Cell {
    if other == cell or grid.are_neighbors(cell, other) { @depths[other] == 0 }
  }
}

// Moves water from a cell to its neighbor, and returns how much there was to move.
pub fn Water.pour(edit self, from: Cell, to: Cell, liters: i32) -> Depth {
  require from != to and liters >= 0
  proved require grid.are_neighbors(from, to)
  claim never panics
  claim result == min(liters, min(old @depths[from], fullest - old @depths[to]))
  claim @depths[from] == old @depths[from] - result and @depths[to] == old @depths[to] + result
  claim every cell: Cell {
    cell == from or cell == to or @depths[cell] == (old @depths)[cell]
  }

  moved = min(liters, min(@depths[from], fullest - @depths[to]))
  @depths[from] -= moved
  @depths[to] += moved
  moved
}

// Brings water from the open sea to a cell, or sends it back if `liters` is negative.
pub fn Water.trade_with_sea(edit self, cell: Cell, liters: i32) {
  claim never panics
  claim @depths[cell] == (old @depths[cell] + min(Int(liters), old @offshore)).clamp(0, fullest)
  claim every other: Cell { other == cell or @depths[other] == (old @depths)[other] }

  depth = Int(@depths[cell])
  moved = min(Int(liters), @offshore).clamp(-depth, fullest - depth)
  @depths[cell] = i32(depth + moved)
  @offshore -= moved
}
