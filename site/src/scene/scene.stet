import browser
import ../rules/fitting { End, Valve, Vessel }
import ../session
import ./controls { Chalkboard, ValveSwitch, VentSwitch }
import ./hand { Grip }
import ./picture { Picture }

pub view Scene() {
  // On a phone, the control that the coach points to may be off the screen.
  task reveal_hint {
    restart on session.hint, session.is_undo_hinted, hand.is_holding

    if not Window.matches_media("(max-width: 732px)") { return }
    await next_draw()
    hinted = document.query_selector(".hinted") else return
    hinted.scroll_into_view(block: :nearest, inline: :center)
  }

  <section class="scroller" aria-label="Cellar">
    <div class="scene" on.pointermove={hand.follow(event)}>
      <Picture exercise={session.exercise} carried={hand.carried}/>
      for vessel in Vessel.all {
        <Chalkboard vessel={vessel}/>
        if vessel != :tub { <VentSwitch vessel={vessel}/> }
        for valve in Valve.all {
          if valve.vessel == vessel { <ValveSwitch valve={valve}/> }
        }
      }
      for end in End.all { <Grip end={end}/> }
      <p class="tally">
        <span>"Drain " <b>"{session.exercise.cellar.drain.size} L"</b></span>
        <span>"Floor " <b>"{session.exercise.cellar.floor.size} L"</b></span>
      </p>
    </div>
  </section>
  <p class="muted swipe">"Swipe the cellar sideways to see every tank."</p>
}
