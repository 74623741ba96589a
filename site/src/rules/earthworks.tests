// Earthworks on the real rivers, for the tests to share.
import vectors { vec2 }
import ./game { Game }
import ./grid { Cell, Column, Place }
import ./mud { Height, Mud }
import ./rivers { River }
import ./tools { Sweep, Tool }

// ## Made with the tools

// One pass of a tool, with the mud found or left along the edges of the map. That leaves the barge
// empty, and the water then has a moment to run off.
pub fn engineer(
  edit game: Game,
  tool: Tool,
  from: Place,
  to: Place,
  reach: F64,
  seconds: F64 = 0.5,
) {
  pit = Sweep { tool: :dredge, from: vec2(700, 1380), to: vec2(3100, 1380), reach: 110, seconds: 2 }
  if tool is :dump { game.reshape(pit) }
  game.reshape(Sweep { tool, from, to, reach, seconds })
  game.reshape(Sweep { ..pit, tool: :dump })
  game.reshape(Sweep { ..pit, tool: :dump, from: vec2(700, 60), to: vec2(3100, 60) })
  for _ in 0..60 { game.step() }
}

// These two win the Sabrina.
pub fn bank_off_pool(edit game: Game) {
  engineer(edit game, :dump, vec2(1480, 520), vec2(1750, 540), 40)
  engineer(edit game, :dump, vec2(1750, 540), vec2(2120, 670), 40)
  engineer(edit game, :dump, vec2(1650, 765), vec2(2000, 850), 40)
}

pub fn bank_off_creek(edit game: Game) {
  engineer(edit game, :dump, vec2(2280, 925), vec2(2520, 880), 40)
}

// ## Generated dams and landlocked pits, close together

// No natural cell is at just this height, so it tells a pit from the river.
pub const pit_floor: Height = -299_999

type Offset = Int where -24 <= it <= 16
type Length = Int where 1 <= it <= 8
type Meters = Int where 1 <= it <= 5
type PitRow = Int where 12 <= it <= 112
type Side = Int where 2 <= it <= 20

// A dam fills the river's bed, and if it's a wall, it goes on across the fields.
pub data Dam { offset: Offset, length: Length, height: Meters, is_wall: Bool }

// A pit is square. Where it's dug in water, it has a bank all round it.
pub data Pit { offset: Offset, row: PitRow, side: Side }

pub data Works { river: River, dams: List<Dam>, pits: List<Pit> }
  where dams.size <= 2 and pits.size <= 6

// The offsets are in columns, from `near`.
pub fn Works.build(self, near: Column) -> Mud {
  var ground = Mud(@river.chart().heights())
  for dam in @dams {
    for cell in block(near + dam.offset, 0, dam.length, grid.rows) {
      if dam.is_wall or ground.natural[cell] < 0 {
        set_height(edit ground, cell, grid.to_liters(F64(dam.height)))
      }
    }
  }

  for pit in @pits { pit.dig(edit ground, near + pit.offset / 2) }
  ground
}

// A pit in the river's bed is kept small. One that filled most of it would be a stretch of the
// river, between two dams.
fn Pit.dig(self, edit ground: Mud, column: Int) {
  is_in_bed = block(column, @row, @side, @side).any(cell => ground.natural[cell] < 0)
  side = if is_in_bed { min(@side, 4) } else { @side }
  for cell in block(column - 1, @row - 1, side + 2, side + 2) {
    if ground.heights[cell] < 0 { set_height(edit ground, cell, 50_000) }
  }

  for cell in block(column, @row, side, side) { set_height(edit ground, cell, pit_floor) }
}

fn block(column: Int, row: Int, across: Int, down: Int) -> List<Cell> {
  List.filled_by(across * down, k => grid.cell_at(column + k % across, row + k / across))
}

fn set_height(edit ground: Mud, cell: Cell, height: Height) {
  if not (1_000_000 < ground.barge < mud.barge_liters - 1_000_000) { half_fill_barge(edit ground) }
  ground.dredge(cell, max(ground.heights[cell] - height, 0))
  ground.dump(cell, max(height - ground.heights[cell], 0))
  expect ground.heights[cell] == height
}

// The fields along the map's northern and southern edges give and take the mud, and stay dry.
fn half_fill_barge(edit ground: Mud) {
  for cell in block(100, 0, 220, 10) + block(100, 134, 220, 10) {
    lacking = mud.barge_liters / 2 - ground.barge
    ground.dredge(cell, lacking.clamp(0, max(ground.heights[cell] - 10_000, 0)))
    ground.dump(cell, max(-lacking, 0))
  }
}
