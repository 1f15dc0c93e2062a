import icons { Icon }
import ../colors { Swatch }
import ../rules/debrief { all_losses, findings, wine_swept }
import ../rules/exercise { Exercise }
import ../session
import ../words { explanation_of }
import ./wording { all_clear, lesson, what_happened }

pub view Losses(exercise: Exercise) {
  live found = findings(all_losses(exercise))

  <section class="losses">
    <h2>"What went wrong, and why"</h2>
    if exercise.status is :halted(hazard) {
      <article class="panel">
        <h3>"The exercise was stopped"</h3>
        <p class="muted">{explanation_of(hazard)}</p>
        <Cause exercise={exercise} step={exercise.log.size - 1}/>
      </article>
    } else if @found.is_empty() {
      <p class="panel">{all_clear(exercise)}</p>
    }
    for finding in @found {
      <article class="panel">
        <h3><Swatch liquid={finding.loss.liquid}/> {what_happened(finding, exercise.job)}</h3>
        <p class="muted">{lesson(finding.loss, exercise)}</p>
        <Cause exercise={exercise} step={finding.loss.step}/>
      </article>
    }
    if wine_swept(exercise) > 0 {
      <p class="swept muted">
        "You swept {wine_swept(exercise)} L of a tank's wine into the drain. It still counts, since sweeping can't bring wine back."
      </p>
    }
  </section>
}

view Cause(exercise: Exercise, step: Int) {
  <footer>
    <p class="cause"><b>"Step {step + 1}: "</b> {exercise.log[step].move.in_words()}</p>
    <button class="small" on.click={session.go_back_to(step)}>
      <Icon name={icons.undo_2}/> "Redo from step {step + 1}"
    </button>
  </footer>
}

pub view Steps(exercise: Exercise) {
  live losses = all_losses(exercise)

  <section>
    <h2>"Your steps"</h2>
    <ol class="steps">
      for at, step in exercise.log key at {
        lost = @losses.count(loss => loss.step == at)
        <li>
          {step.move.in_words()}
          if step.pumped > 0 { <span class="muted">" · {step.pumped} L pumped"</span> }
          if lost > 0 { <span class="danger">" · {lost} L went wrong"</span> }
        </li>
      }
    </ol>
  </section>
}
