// The few facts about the game that the page shows in words and figures.
import ../rules/estuary { Phase }
import ../rules/game { Game }
import ../rules/logbook { Entry }
import ../rules/mud
import ../rules/rivers { River }
import ../rules/tools { Tool }
import ../rules/tally { Tally }
import ../session { Session }
import ./logbook_view { Line, Picked }
import ./rides { Ride }
import ./side_view { Sounding }

pub data Readout {
  river: River = :sabrina,
  phase: Phase = :low_water,
  tide_number: Int = 1,
  barge_liters: Int = 0,
  status: Text = "",
  rides: List<Ride> = [],
  soundings: List<Sounding> = [],
  tally: Tally = Tally {},
  logbook: List<Line> = [],
  picked: Picked? = none,
  is_showing: Bool = false,
  can_undo: Bool = false,
  is_paused: Bool = false,
  hurries: Bool = false,
}

pub fn Readout.of(session: Session, tool: Tool, picked_tide: Int?) -> Readout {
  game = session.game
  shown = session.shown_entry()
  Readout {
    river: game.river,
    phase: game.estuary.phase,
    tide_number: game.tide_number(),
    barge_liters: game.estuary.mud.barge,
    status: if game.estuary.phase is :low_water {
      advice(game, tool, shown)
    } else {
      commentary(game)
    },
    rides: if shown is some(entry) {
      rides.logged(entry, game.entries.last())
    } else {
      rides.latest(game)
    },
    soundings: side_view.soundings(game.estuary),
    tally: Tally.of(game.estuary),
    logbook: logbook_view.lines(game.entries),
    picked: logbook_view.picked(game, picked_tide),
    is_showing: shown is not none,
    can_undo: session.can_undo(),
    is_paused: session.is_paused,
    hurries: session.hurries,
  }
}

fn advice(game: Game, tool: Tool, shown: read Entry?) -> Text {
  barge = game.estuary.mud.barge
  if barge == mud.barge_liters {
    return "The barge is full. Dump some mud where you want a bank."
  }

  if barge > 0 {
    return "That mud has to go somewhere. Dump it all, and the sea can come in."
  }

  if shown is some(entry) {
    total = entry.total_meters.with_commas()
    return "Showing tide {entry.number}: {total} m in all, {entry.finishers} finished."
  }

  if game.lacks_mud {
    return "The barge is empty. To fill that, restore a heap or dredge first."
  }

  if tool is :dump {
    return "The barge is empty. Dredge more mud, or let the sea in."
  }

  last = game.entries.last()
    else return "Dredge a funnel for the tide, or let the sea in and see what it does."
  if last.best_meters == 0 {
    return "Nobody got a ride. A bore needs a wide mouth, and then a shallow, narrowing river."
  }

  if last.finishers == last.tracks.size { return "Everyone rode the whole river! Try another." }
  if last.finishers > 0 {
    return "{last.finishers} of {last.tracks.size} rode the whole river. Can you get them all there?"
  }

  "{last.best_surfer} rode {last.best_meters.with_commas()} m. {game.river.advice}"
}

fn commentary(game: Game) -> Text {
  riding = game.crew.surfers.count(surfer => surfer.is_riding())
  if riding > 0 {
    return "{riding.with_noun("surfer is", "surfers are")} riding the bore."
  }

  if game.estuary.phase is :ebb { return "The tide is going out." }
  if game.crew.surfers.any(surfer => surfer.stance is :fallen(_)) {
    return "The wave has gone on without them."
  }

  "The sea is coming in. Watch the front steepen."
}
