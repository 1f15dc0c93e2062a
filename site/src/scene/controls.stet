// The buttons that lie over the picture, and the chalkboard above each tank.
import ../rules/fitting { Valve, Vessel }
import ../rules/move { Move }
import ../session
import ../words { capitalized, contents_of }
import ./layout { Point, center, percent_across, percent_down, top_of, valve_x, valve_y }

// A round button on a point of the picture.
pub view Spot(at: Point, children: view(), ...button) {
  <button
    class="plain spot"
    style.left="{percent_across(at.x)}%"
    style.top="{percent_down(at.y)}%"
    disabled={session.exercise.is_over()}
    ...
  >
    children()
  </button>
}

view Switch(
  at: Point,
  label: Str,
  is_open: Bool,
  is_culprit: Bool,
  open: Move,
  close: Move,
  tip_side: Str,
) {
  <Spot
    at={at}
    class.hinted={session.hint == open or session.hint == close}
    class.culprit={is_culprit}
    role="switch"
    aria-checked={is_open}
    aria-label={capitalized(label)}
    data-tip={if is_open { "Close {label}" } else { "Open {label}" }}
    data-tip-side={tip_side}
    on.click={session.make(if is_open { close } else { open })}
  />
}

// Its tooltip is above it, since one below would cover the hose.
pub view ValveSwitch(valve: Valve) {
  <Switch
    at={Point { x: valve_x(valve), y: valve_y - 2.0 }}
    label={valve.label}
    is_open={session.exercise.setup.is_open(valve)}
    is_culprit={session.exercise.halted_by() is some(:closed_valve(_, it)) and it == valve}
    open={:open_valve(valve)}
    close={:close_valve(valve)}
    tip_side="top"
  />
}

pub view VentSwitch(vessel: Vessel) {
  <Switch
    at={Point {
      x: center(vessel),
      y: top_of(session.exercise.cellar.tank(vessel).capacity) - 38.0,
    }}
    label="{vessel.label}'s vent"
    is_open={session.exercise.setup.is_vented(vessel)}
    is_culprit={session.exercise.halted_by() is some(:closed_vent(_, it)) and it == vessel}
    open={:open_vent(vessel)}
    close={:close_vent(vessel)}
    tip_side="bottom"
  />
}

pub view Chalkboard(vessel: Vessel) {
  live tank = session.exercise.cellar.tank(vessel)

  <div
    class="board board-{vessel.name}"
    style.left="{percent_across(center(vessel))}%"
    tabindex="-1"
  >
    if vessel == :tub {
      <h3>"Rinse water"</h3>
      <p>{contents_of(@tank)}</p>
    } else if session.exercise.has_checked(vessel) or session.exercise.is_over() {
      <h3>{vessel.label} <span>"room for {@tank.room()} L"</span></h3>
      <p>{contents_of(@tank)}</p>
    } else {
      <h3>{vessel.label} <span>"{@tank.capacity} L tank"</span></h3>
      <button
        class="plain check"
        class.hinted={session.hint == :check(vessel)}
        on.click={session.make(:check(vessel))}
      >
        "Check {vessel.label}"
      </button>
    }
  </div>
}
