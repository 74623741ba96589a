// A player's time on one river: the estuary, its surfers, and the tides so far.
import ./crew { Crew }
import ./ending { Ending }
import ./estuary { Estuary }
import ./logbook { Entry }
import ./mud { Mud }
import ./rivers { River }
import ./tools { Sweep }

// `lacks_mud` says that Restore has just left a hollow unfilled, because the barge was empty.
pub type Game {
  pub readonly river: River,
  pub readonly estuary: Estuary,
  pub readonly crew: Crew,
  pub readonly entries: List<Entry> = [],
  pub readonly lacks_mud: Bool = false,
}
  claim every member in @crew.surfers { member.is_fairly_up(@estuary) }
  claim every member in @crew.surfers {
    @estuary.phase is not :low_water or member.stance is :waiting
  }
  claim @estuary.phase is not :low_water or identical(@crew, Crew(@estuary.mud))
  claim @estuary.mud.natural == @river.chart().heights()
  claim every index, entry in @entries { entry.number == index + 1 }
  claim every entry in @entries { entry.counts_finishers() }
  claim every entry in @entries {
    entry.ground.natural == @estuary.mud.natural and entry.ground.barge == 0
  }
  claim every index, entry in @entries { entry.is_marked_among(@entries[..index]) }
  claim every method { @continues(old self) }
  // Only time logs a tide, or changes anything while one runs. Nothing else moves the water, but
  // for stilling it as a tide begins.
  claim every method except [step] {
    (@estuary.phase is :flood or identical(@estuary.water, old @estuary.water))
      and identical(@entries, old @entries)
      and (old @estuary.phase is :low_water or identical(self, old self))
  }

// It's the same river, and no logged tide has changed. A tide that was running has been logged, or
// else it's still running over the same ground.
pub spec fn Game.continues(self, earlier: Game) -> Bool {
  is_same_tide = earlier.estuary.phase is not :low_water and @entries.size == earlier.entries.size
  @river == earlier.river
    and @entries.size >= earlier.entries.size
    and identical(@entries[..earlier.entries.size], earlier.entries)
    and if is_same_tide {
      @estuary.phase is not :low_water and identical(@estuary.mud, earlier.estuary.mud)
    } else {
      true
    }
}

pub fn Game.new(river: River) -> Game {
  untouched = Estuary(river.chart().heights())
  Game { river, crew: Crew(untouched.mud), estuary: untouched }
}

// The tide that's running, or at low water the one to come.
pub fn Game.tide_number(self) -> Int { @entries.size + 1 }

// The tide that's running, or at low water the one that has gone.
pub fn Game.newest_tide(self) -> Int {
  if @estuary.phase is :low_water { @entries.size } else { @tide_number() }
}

pub fn Game.entry(self, tide_number: Int) -> read Entry? { @entries.get(tide_number - 1) }

pub fn Game.can_show(self, tide_number: Int) -> Bool {
  @estuary.phase is :low_water and @entry(tide_number) is not none
}

// Whether going back to a logged tide's ground would change anything.
pub fn Game.can_use_ground(self, tide_number: Int) -> Bool {
  claim result
    == (@estuary.phase is :low_water
      and 1 <= tide_number <= @entries.size
      and (@estuary.mud.barge > 0
        or @estuary.mud.heights != @entries[tide_number - 1].ground.heights))

  entry = @entry(tide_number) else return false
  @estuary.phase is :low_water and entry.ground.value != @estuary.mud
}

pub fn Game.reshape(edit self, sweep: Sweep) {
  claim if @estuary.phase is :low_water and sweep.tool is :restore {
    sweep.restores(old @estuary.mud, @estuary.mud)
  }

  if @estuary.phase is not :low_water { return }

  // The surfers line up again, in case they've just been buried.
  @estuary.reshape(sweep)
  @crew = Crew(@estuary.mud)
  @lacks_mud = @estuary.mud.barge == 0 and not sweep.left_to_restore(@estuary.mud).is_empty()
}

pub fn Game.revert_to(edit self, take earlier: Mud) {
  if @estuary.phase is not :low_water { return }

  @estuary.revert_to(earlier)
  @crew = Crew(@estuary.mud)
  @lacks_mud = false
}

pub fn Game.let_sea_in(edit self) {
  claim identical(@estuary.mud, old @estuary.mud)
  claim if old @estuary.phase is :low_water {
    (@estuary.phase is :flood) == (@estuary.mud.barge == 0)
  }

  if @estuary.let_sea_in() { @lacks_mud = false }
}

pub fn Game.step(edit self) {
  claim identical(@estuary.mud, old @estuary.mud)

  // A tide is logged once, as it ends, with its ground, the tracks that were ridden and their
  // endings. Only then do the surfers go back to the lineup.
  spec was_running = old @estuary.phase is not :low_water
  claim if was_running and @estuary.phase is :low_water {
    @entries.size == old @entries.size + 1
      and @entries[old @entries.size].ground.heights == @estuary.mud.heights
      and identical(
        @entries[old @entries.size].tracks,
        (old @crew.surfers).map(member => member.track),
      )
      and @entries[old @entries.size].endings
        == (old @crew.surfers).map(member => Ending.of(member))
  } else {
    @entries.size == old @entries.size
      and every index, member in @crew.surfers { member.is_a_step_from((old @crew.surfers)[index]) }
  }

  // While a tide runs, nobody is left out of a wave that would carry them.
  claim @estuary.phase is :low_water or every index, member in @crew.surfers {
    member.is_up_if_able((old @crew.surfers)[index], @estuary)
  }

  claim @estuary.phase is :low_water or every index, member in @crew.surfers {
    member.is_fairly_down((old @crew.surfers)[index], @estuary)
  }

  was_ebbing = @estuary.phase is :ebb
  @estuary.step()
  if @estuary.phase is not :low_water {
    @crew.step(@estuary)
  } else if was_ebbing {
    @entries.push(Entry(@entries, @crew, @estuary.mud))
    @crew = Crew(@estuary.mud)
  }
}

// This is only here for its claim. Any two games with the same ground log the same rides, whatever
// came before. Only `step` changes a running tide, so it can't matter when the steps are taken.
pub fn log_same_tide(take one: Game, take other: Game) -> ProofOnly<Bool> {
  require one.estuary.phase is :low_water and other.estuary.phase is :low_water
  require one.river == other.river and one.estuary.mud.heights == other.estuary.mud.heights
  require one.estuary.mud.barge == 0
  claim result

  (number, other_number) = (one.tide_number(), other.tide_number())
  one.let_sea_in()
  other.let_sea_in()
  while one.estuary.phase is not :low_water {
    invariant identical(one.estuary, other.estuary)
    invariant if one.estuary.phase is :low_water {
      one.entries.size == number
        and other.entries.size == other_number
        and one.entries[number - 1].has_rides_of(other.entries[other_number - 1])
    } else {
      identical(one.crew, other.crew)
        and one.entries.size == number - 1
        and other.entries.size == other_number - 1
    }

    one.step()
    other.step()
  }

  proof_only(one.entries[number - 1].has_rides_of(other.entries[other_number - 1]))
}
