import ./coaching { in_words }
import ./rules/coach { Stage }
import ./session

pub view CoachPanel() {
  <section class="panel coach" aria-label="Coach">
    <header>
      <h2>"Cellar master"</h2>
      <label>
        "Coach me"
        <input
          type="checkbox"
          role="switch"
          checked={session.is_coached}
          on.change={session.set_coached(checked)}
        />
      </label>
    </header>
    if session.advice is some(advice) {
      <ol>
        for stage in Stage.all {
          <li aria-current={if stage == advice.stage { "step" } else { "false" }}>
            {stage.label}
          </li>
        }
      </ol>
      <p class="advice" role="status">{in_words(advice, session.exercise)}</p>
    } else {
      <p class="muted">
        "You're on your own. Check, couple, rinse, vent, pump, and push the last of the wine through with water."
      </p>
    }
  </section>
}
