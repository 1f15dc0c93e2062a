import icons { Icon }
import widgets/toasts
import ./session

// The buttons that are about the exercise as a whole.
pub view Toolbar() {
  <div class="toolbar">
    <button
      class="sweep"
      disabled={not session.exercise.allows(:sweep)}
      on.click={session.make(:sweep)}
    >
      <Icon name={icons.brush_cleaning}/> "Sweep the floor"
    </button>
    <button
      class="ghost"
      disabled={not session.can_undo}
      class.hinted={session.is_undo_hinted}
      on.click={session.undo_move()}
    >
      <Icon name={icons.undo_2}/> "Undo"
    </button>
    <button
      class="ghost"
      disabled={not session.can_undo}
      on.click={session.ask_to_start(session.exercise.job)}
    >
      <Icon name={icons.rotate_ccw}/> "Start over"
    </button>
    <button
      disabled={session.exercise.is_over()}
      class.hinted={session.hint == :finish}
      on.click={finish()}
    >
      <Icon name={icons.flag}/> "Finish job"
    </button>
  </div>
}

fn finish() {
  if session.exercise.status == :pumping {
    toasts.show("Stop the pump before you finish.", kind: :warning)
  } else if session.exercise.leaks().first() is some(valve) {
    toasts.show("Close {valve.label} before you finish.", kind: :warning)
  } else {
    session.make(:finish)
  }
}
