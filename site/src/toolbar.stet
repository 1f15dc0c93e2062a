import icons { Icon }
import ./session

// The buttons that are about the exercise as a whole.
pub view Toolbar() {
  <div class="toolbar">
    <button class="ghost" disabled={not session.can_undo} on.click={session.undo_move()}>
      <Icon name={icons.undo_2}/> "Undo"
    </button>
    <button
      class="ghost"
      disabled={not session.can_undo}
      on.click={session.start(session.exercise.job)}
    >
      <Icon name={icons.rotate_ccw}/> "Start over"
    </button>
  </div>
}
