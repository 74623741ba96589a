// Going back to an earlier mud, and the list of changes that lets the player do so.
part of session

// With no stroke under way, only these four commands move any mud, or change what there is to undo.
spec fn Session.keeps_mud_of(self, earlier: Session, command: Command) -> Bool {
  earlier.stroke is not none
    or command is :undo | :put_all_back | :use_ground(_) | :visit(_)
    or (identical(@game.estuary.mud, earlier.game.estuary.mud) and @changes == earlier.changes)
}

pub fn Session.can_undo(self) -> Bool {
  if @game.estuary.phase is not :low_water { return false }

  not @changes.earlier.is_empty()
    or (@stroke is some(stroke) and stroke.before != @game.estuary.mud)
}

// Whenever Undo is offered, it changes the ground, and otherwise it does nothing. Between strokes
// at low water, it goes back by exactly one change, if there's one to go back by.
spec fn Session.has_undone(self, earlier: Session) -> Bool {
  is_as_offered = if earlier.can_undo() {
    @game.estuary.mud.heights != earlier.game.estuary.mud.heights
  } else {
    identical(@game, earlier.game)
  }

  history = earlier.changes.earlier
  is_between_strokes = earlier.stroke is none and earlier.game.estuary.phase is :low_water
  is_as_offered
    and if is_between_strokes and not history.is_empty() {
      history == @changes.earlier + [@game.estuary.mud]
    } else {
      true
    }
}

fn Session.undo(edit self) {
  if not @can_undo() { return }

  @end_stroke()
  if @changes.take_back() is some(ground) { @game.revert_to(ground) }
}

// Unlike Undo, this is itself a change that can be undone.
fn Session.revert_to(edit self, take ground: Mud) {
  @end_stroke()
  before = @game.estuary.mud
  @game.revert_to(ground)
  @changes.record(before, @game.estuary.mud)
}
