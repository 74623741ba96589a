// Going back to an earlier mud, and the list of changes that lets the player do so.
part of session

pub fn Session.can_undo(self) -> Bool {
  if @game.estuary.phase is not :low_water { return false }

  not @changes.earlier.is_empty()
    or (@stroke is some(stroke) and stroke.before != @game.estuary.mud)
}

fn Session.undo(edit self) {
  if not @can_undo() { return }

  @end_stroke()
  if @changes.take_back() is some(ground) { @game.revert_to(ground) }
}

fn Session.revert_to(edit self, take ground: Mud) {
  @end_stroke()
  before = @game.estuary.mud
  @game.revert_to(ground)
  @changes.record(before, @game.estuary.mud)
}
