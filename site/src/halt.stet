import icons { Icon }
import ./rules/setup { Hazard }
import ./session
import ./words { explanation_of }

pub view Halt(hazard: Hazard) {
  <section class="panel halt" role="alert" tabindex="-1" autofocus>
    <h2><Icon name={icons.octagon_alert}/> "Exercise stopped"</h2>
    <p>{explanation_of(hazard)}</p>
    if session.exercise.log.last() is some(step) {
      <p class="muted">"Step {session.exercise.log.size}: {step.move.in_words()}"</p>
    }
    <button class="primary" on.click={session.undo_move()}>"Take that step back"</button>
    <button on.click={session.show_debrief()}>"See the debrief"</button>
  </section>
}
