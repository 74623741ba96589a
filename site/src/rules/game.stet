// A player's time on one river: the estuary, its surfers, and the tides so far.
import ./crew { Crew }
import ./estuary { Estuary }
import ./logbook { Entry }
import ./mud { Mud }
import ./rivers { River }
import ./stroke { Stroke }

pub type Game {
  pub readonly river: River,
  pub readonly estuary: Estuary,
  pub readonly crew: Crew,
  pub readonly entries: List<Entry> = [],
}
  claim every member in @crew.surfers { member.is_fairly_up(@estuary) }
  claim every member in @crew.surfers {
    @estuary.phase is not :low_water or member.stance is :waiting
  }

pub fn Game.new(river: River) -> Game {
  untouched = Estuary(river.chart().heights())
  Game { river, crew: Crew(untouched, 1), estuary: untouched }
}

// The tide that's running, or at low water the one to come.
pub fn Game.tide_number(self) -> Int { @entries.size + 1 }

// The tide that's running, or at low water the one that has gone.
pub fn Game.newest_tide(self) -> Int {
  if @estuary.phase is :low_water { @entries.size } else { @tide_number() }
}

pub fn Game.reshape(edit self, stroke: Stroke) {
  if @estuary.phase is not :low_water { return }

  // The surfers line up again, in case they've just been buried.
  number = @tide_number()
  @estuary.reshape(stroke)
  @crew = Crew(@estuary, number)
}

pub fn Game.restore(edit self, take earlier: Mud) {
  if @estuary.phase is not :low_water { return }

  number = @tide_number()
  @estuary.restore(earlier)
  @crew = Crew(@estuary, number)
}

pub fn Game.let_sea_in(edit self) { _ = @estuary.let_sea_in() }

pub fn Game.step(edit self) {
  (was_ebbing, number) = (@estuary.phase is :ebb, @tide_number())
  @estuary.step()
  if @estuary.phase is not :low_water {
    @crew.step(@estuary)
  } else if was_ebbing {
    @entries.push(Entry(number, @crew, @estuary.mud.moved_liters()))
    @crew = Crew(@estuary, number + 1)
  }
}
