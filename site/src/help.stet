import icons { Icon }
import widgets/dialog
import widgets/shortcuts
import ./keys
import ./session
import ./words { how_to_reach_last_wine }

pub view Help() {
  live job = session.exercise.job
  live line_liters = @job.line_liters()

  <button
    class="ghost icon"
    aria-label="How to rack a wine"
    data-tip="How to rack a wine"
    on.click={session.set_help_open(true)}
  >
    <Icon name={icons.circle_question_mark}/>
  </button>
  if session.is_help_open {
    <dialog.Dialog
      class="help"
      aria-labelledby="help-title"
      on.close={session.set_help_open(false)}
    >
      <h2 id="help-title" tabindex="-1" autofocus>"How to rack a wine"</h2>
      <p>
        "Racking moves a wine off its sediment and into a clean tank. The hoses hold {@line_liters} liters between them, and what goes in first comes out first."
      </p>
      <ol>
        <li><b>"Check. "</b> "Find a tank that's empty or holds the same wine, and has room."</li>
        <li>
          <b>"Couple. "</b>
          "Put the intake on the water, and the outlet on that tank. Drag a hose, or click it and then a ring."
        </li>
        <li>
          <b>"Rinse. "</b>
          "With the lever on the drain, pump at least {@line_liters} L of water in a row ahead of the wine. Sediment or another wine in the line calls for another rinse."
        </li>
        <li>
          <b>"Rack. "</b>
          "Move the intake to the wine's racking valve. Open both vents and both valves, and pump. Turn the lever to the tank when wine is next out."
          if how_to_reach_last_wine(@job.cellar.tank(@job.source)) is some(how) { " {how}" }
        </li>
        <li>
          <b>"Push. "</b>
          "Follow the wine with water. Turn the lever to the drain right behind the last liter."
        </li>
      </ol>
      <p>
        "A red handle is closed, and a green one is open. Pumping against a closed valve or vent stops the exercise. To switch on the exact liter, stop the pump and go a liter at a time. After a spill, stop the flow and sweep the floor, which forgives all of it but a tank's wine."
      </p>
      <shortcuts.Sheet commands={keys.commands}/>
      <button class="primary" on.click={session.set_help_open(false)}>"Got it"</button>
    </dialog.Dialog>
  }
}
