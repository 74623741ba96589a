// The mud, the water and the tide together. The ground is only reshaped at low water, and the sea
// is only let in once the barge is empty.
import ./flow { Flow }
import ./grid { Cell, cell_count }
import ./mud { Height, Mud }
import ./tools { Sweep }
import ./tide
import ./water { Depth, Water }

pub const flood_seconds = 600.0
pub const ebb_seconds = 400.0

// The share of a cell's extra water that seeps away in each step, once the tide is out.
const seepage = 0.025

pub type Phase = low_water | flood | ebb

// `seconds` counts from the start of the phase, and `earlier_depths` are those of one step ago.
pub type Estuary {
  pub readonly mud: Mud,
  pub readonly water: Water,
  pub readonly earlier_depths: List<Depth>,
  pub readonly flow: Flow = Flow.new(),
  pub readonly phase: Phase = :low_water,
  pub readonly seconds: F64 = 0.0,
} where earlier_depths.size == cell_count
  claim @phase is :low_water or @mud.barge == 0
  // A player can't be rid of mud by leaving it on the barge while the tide runs.
  claim @phase is :low_water
    or @mud.heights.sum(height => Int(height)) == @mud.natural.sum(height => Int(height))
  // Every tide starts from still water, so two tides differ only by what was dug between them.
  claim every pub method {
    if old @phase is not :flood and @phase is :flood { @is_at_rest() }
  }

// The water is level with the sea at low water, and has no current.
spec fn Estuary.is_at_rest(self) -> Bool {
  @seconds == 0 and every cell: Cell {
    @water.depths[cell] == max(-@mud.heights[cell], 0)
      and @flow.east.speeds[cell] == 0
      and @flow.south.speeds[cell] == 0
  }
}

pub fn Estuary.new(ground: List<Height>) -> Estuary {
  require ground.size == cell_count

  var at_rest = Water()
  tide.settle(edit at_rest, ground)
  Estuary { mud: Mud(ground), earlier_depths: at_rest.depths, water: at_rest }
}

// The height of the water's surface, or of the ground where that's dry.
pub fn Estuary.level(self, cell: Cell) -> i32 { @mud.heights[cell] + @water.depths[cell] }

// The water stays in its cells, so mud that's dumped in the river lifts it, and it runs off.
pub fn Estuary.reshape(edit self, sweep: Sweep) {
  claim identical(@water, old @water) and @phase == old @phase
  claim @mud.natural == old @mud.natural
  claim @phase is :low_water or identical(@mud, old @mud)

  if @phase is :low_water { sweep.work(edit @mud) }
}

// Gives the mud the shape that it had at some earlier time. Another river's mud is refused.
pub fn Estuary.revert_to(edit self, take earlier: Mud) {
  claim identical(@water, old @water) and @phase == old @phase
  claim @mud.natural == old @mud.natural
  claim @phase is :low_water or identical(@mud, old @mud)

  if @phase is :low_water and earlier.natural == @mud.natural { @mud = earlier }
}

pub fn Estuary.let_sea_in(edit self) -> Bool {
  claim result == (old @phase is :low_water and old @mud.barge == 0)
  claim if result { @phase is :flood } else { identical(self, old self) }
  claim identical(@mud, old @mud)

  if @phase is not :low_water or @mud.barge > 0 { return false }

  // The last tide's eddies are stilled, and so is the splash of any mud that has just been moved.
  tide.settle(edit @water, @mud.heights)
  @earlier_depths = @water.depths
  (@phase, @seconds, @flow) = (:flood, 0.0, Flow())
  true
}

pub fn Estuary.step(edit self) {
  claim identical(@mud, old @mud)
  claim @earlier_depths == old @water.depths

  // In a flood, the sea only meets the map at its western edge.
  claim before Water.trade_with_sea(_, cell, _) {
    old @phase is not :flood or cell % grid.columns == 0
  }

  // So the flood has to make its way overland, and can't turn up in the middle of dry ground.
  claim every cell: Cell {
    if old @phase is :flood and cell % grid.columns > 1 and (old @water).is_far_from(cell) {
      @water.depths[cell] == 0
    }
  }

  @earlier_depths = @water.depths
  @seconds += flow.step_seconds
  (sea_level, seeping) = (@sea_level(), @seeping())
  tide.meet_sea(edit @water, @mud.heights, sea_level)
  if seeping > 0 { tide.seep(edit @water, @mud.heights, seeping) }
  @flow.step(edit @water, @mud.heights)

  if @phase is :flood and @seconds >= flood_seconds { (@phase, @seconds) = (:ebb, 0.0) }
  if @phase is :ebb and @seconds >= ebb_seconds { (@phase, @seconds) = (:low_water, 0.0) }
}

// The open sea's height above low water, in meters.
pub fn Estuary.sea_level(self) -> F64 {
  match @phase {
    :low_water => 0.0
    :flood => tide.rising_level(@seconds)
    :ebb => tide.falling_level(@seconds)
  }
}

// Seepage sets in slowly, since the bore may still be running upriver when the sea begins to fall.
fn Estuary.seeping(self) -> F64 {
  match @phase {
    :low_water => seepage
    :flood => 0.0
    :ebb => seepage * (@seconds / ebb_seconds).powi(5)
  }
}
