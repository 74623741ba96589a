// The keyboard's shortcuts.
import widgets/shortcuts { Command, Listener }
import ./controls

pub type Action = dredge | dump | restore | undo | let_sea_in | pause | hurry | follow

pub const commands: List<Command<Action>> = [
  Command { id: Action.dredge, label: "Dredge", keys: "1" },
  Command { id: Action.dump, label: "Dump", keys: "2" },
  Command { id: Action.restore, label: "Restore", keys: "3" },
  Command { id: Action.undo, label: "Undo a stroke", keys: "mod+z" },
  Command { id: Action.let_sea_in, label: "Let the sea in", keys: "s" },
  Command { id: Action.pause, label: "Pause", keys: "p" },
  Command { id: Action.hurry, label: "Hurry", keys: "h" },
  Command { id: Action.follow, label: "Follow the riders", keys: "f" },
]

var listener = Listener()

pub fn press(event: KeyEvent) {
  chosen = @listener.press(event, commands) else return
  controls.send(:attend)
  if event.repeat and chosen is not :undo { return }

  match chosen {
    :dredge => controls.choose(:dredge)
    :dump => controls.choose(:dump)
    :restore => controls.choose(:restore)
    :undo => controls.send(:undo)
    :let_sea_in => controls.send(:let_sea_in)
    :pause => controls.send(:toggle_pause)
    :hurry => controls.send(:toggle_hurry)
    :follow => controls.toggle_follow()
  }
}
