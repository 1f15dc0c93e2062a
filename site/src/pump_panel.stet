// The sight glass, and the controls that are needed while watching it.
import icons { Icon }
import ./rules/fitting { Lever }
import ./session { Speed }
import ./sight_glass { SightGlass }
import ./words { capitalized }

pub view PumpPanel() {
  live is_pumping = session.exercise.status == :pumping

  <section class="panel" aria-label="Pump and sight glass">
    <h2>"Sight glass"</h2>
    <SightGlass cellar={session.exercise.cellar} lever={session.exercise.setup.lever}/>
    <div class="segmented" role="group" aria-label="Lever">
      for lever in Lever.all {
        <button
          aria-pressed={session.exercise.setup.lever == lever}
          class.hinted={session.hint == :turn(lever)}
          on.click={session.make(:turn(lever))}
        >
          "Lever to {lever.name}"
        </button>
      }
    </div>
    <h2>"Pump" <span role="status">{pump_note()}</span></h2>
    <div class="buttons">
      <button
        class={if @is_pumping { "danger" } else { "primary" }}
        class.hinted={session.hint is some(:start_pump | :stop_pump)}
        on.click={session.toggle_pump()}
      >
        if @is_pumping {
          <Icon name={icons.square}/> "Stop pump"
        } else {
          <Icon name={icons.play}/> "Start pump"
        }
      </button>
      <button disabled={@is_pumping} on.click={session.make(:nudge)}>"Pump 1 L"</button>
    </div>
    <div class="segmented" role="group" aria-label="Speed">
      for speed in Speed.all {
        <button aria-pressed={session.speed == speed} on.click={session.set_speed(speed)}>
          {capitalized(speed.name)}
        </button>
      }
    </div>
  </section>
}

fn pump_note() -> Text {
  if session.exercise.status == :pumping {
    rate = "{session.actual_speed.liters_a_second} L a second"
    return if session.actual_speed == session.speed {
      "Running at {rate}"
    } else {
      "The coach slowed it to {rate}"
    }
  }

  if session.exercise.log.last()?.ran_dry == true { "Cut out: nothing to draw" } else { "Off" }
}
