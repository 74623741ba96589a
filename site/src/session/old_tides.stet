// What the logbook's two buttons do with a tide that has gone.
part of session

pub fn Session.shown_entry(self) -> read Entry? { @game.entry(try @shown_tide) }

fn Session.show(edit self, number: Int) {
  proved require @is_attended()

  if @game.can_show(number) { @shown_tide = number }
}

fn Session.use_ground(edit self, number: Int) {
  if @game.entry(number) is some(entry) { @revert_to(entry.ground.value) }
}
