import ../rules/fitting { Valve, Vessel }
import ../session
import ./controls { Chalkboard, ValveSwitch, VentSwitch }
import ./picture { Picture }

pub view Scene() {
  <section class="scroller" aria-label="Cellar">
    <div class="scene">
      <Picture exercise={session.exercise}/>
      for vessel in Vessel.all {
        <Chalkboard vessel={vessel}/>
        if vessel != :tub { <VentSwitch vessel={vessel}/> }
        for valve in Valve.all {
          if valve.vessel == vessel { <ValveSwitch valve={valve}/> }
        }
      }
      <p class="tally">
        <span>"Drain " <b>"{session.exercise.cellar.drain.size} L"</b></span>
        <span>"Floor " <b>"{session.exercise.cellar.floor.size} L"</b></span>
      </p>
    </div>
  </section>
}
