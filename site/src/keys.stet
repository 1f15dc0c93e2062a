import widgets/shortcuts { Command }
import ./scene/hand
import ./session { Speed }

pub type Shortcut = pump | lever | nudge | speed(Speed) | undo | let_go

pub const commands: List<Command<Shortcut>> = [
  Command { id: :pump, label: "Start or stop the pump", keys: "p" },
  Command { id: :lever, label: "Turn the lever", keys: "l" },
  Command { id: :nudge, label: "Pump one liter", keys: "n" },
  Command { id: :speed(:slow), label: "Slow", keys: "1" },
  Command { id: :speed(:steady), label: "Steady", keys: "2" },
  Command { id: :speed(:fast), label: "Fast", keys: "3" },
  Command { id: :undo, label: "Undo", keys: "mod+z" },
  Command { id: :let_go, label: "Put a hose back", keys: "escape" },
]

var listener = shortcuts.Listener()

pub fn press(event: KeyEvent) {
  if session.is_debriefing { return }
  shortcut = @listener.press(event, commands) else return

  // A key that's held down would otherwise flick the pump or the lever back and forth, or undo a
  // whole attempt.
  if event.repeat and shortcut is :pump | :lever | :undo { return }
  match shortcut {
    :pump => session.toggle_pump()
    :lever =>
      session.make(:turn(if session.exercise.setup.lever == :tank { :drain } else { :tank }))
    :nudge => session.make(:nudge)
    :speed(speed) => session.set_speed(speed)
    :undo => session.undo_move()
    :let_go => hand.let_go()
  }
}
