// What the logbook's two buttons do with a tide that has gone.
part of session

pub fn Session.shown_entry(self) -> read Entry? { @game.entry(try @shown_tide) }

// A tide is shown from when it's asked for until all are, or the sea comes in, or there's a visit.
spec fn Session.keeps_shown_tide_of(self, earlier: Session, command: Command) -> Bool {
  was_low = earlier.game.estuary.phase is :low_water
  @shown_tide == match command {
    :show(number) if was_low and 1 <= number <= @game.entries.size => some(number)
    :show_all | :visit(_) => none
    else => if @game.estuary.phase is :low_water { earlier.shown_tide } else { none }
  }
}

fn Session.show(edit self, number: Int) {
  proved require @is_attended()

  if @game.can_show(number) { @shown_tide = number }
}

// Using a tide's ground gives just that ground and an empty barge, and moves no water. Between
// strokes it's one change to undo, and whenever it isn't offered, it does nothing.
spec fn Session.has_used_ground(self, earlier: Session, number: Int) -> Bool {
  (now, before) = (@game.estuary, earlier.game.estuary)
  identical(@game.entries, earlier.game.entries)
    and identical(now.water, before.water)
    and if earlier.game.can_use_ground(number) {
      now.mud.heights == @game.entries[number - 1].ground.heights
        and now.mud.barge == 0
        and (earlier.stroke is not none or @changes.follow(earlier.changes, before.mud))
    } else {
      now.mud == before.mud and (earlier.stroke is not none or @changes == earlier.changes)
    }
}

fn Session.use_ground(edit self, number: Int) {
  if @game.entry(number) is some(entry) { @revert_to(entry.ground.value) }
}
