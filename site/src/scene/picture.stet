import ../rules/exercise { Exercise }
import ../rules/fitting { End, Valve, steel_tanks }
import ../rules/glass { next_out }
import ./backdrop { Backdrop }
import ./layout { Point, height, mouth, width }
import ./plumbing { HoseRun, IntakeEnd, OutletEnd, Pump, Stand, ValveBody }
import ./spills { Puddles, Streams }
import ./tanks { SteelTank, Tub }

// The cellar as it stands. This only draws, and the controls lie on top of it.
pub view Picture(exercise: Exercise, carried: (End, Point)?) {
  live intake = if carried is some((:intake, at)) {
    at
  } else {
    mouth(:intake, exercise.setup.intake)
  }

  live outlet = if carried is some((:outlet, at)) {
    at
  } else {
    mouth(:outlet, exercise.setup.outlet)
  }

  live is_pumping = exercise.status == :pumping
  live is_clear = exercise.job.has_clear_hoses or exercise.is_over()

  <svg
    class="picture"
    viewBox="0 0 {width} {height}"
    role="img"
    aria-label="A cellar with a water tub, three tanks, a pump and two hoses"
  >
    <Backdrop/>
    <Puddles exercise={exercise}/>
    <Tub tank={exercise.cellar.tank(:tub)}/>
    for vessel in steel_tanks {
      <SteelTank
        vessel={vessel}
        tank={exercise.cellar.tank(vessel)}
        is_cut_away={exercise.has_checked(vessel) or exercise.is_over()}
        is_vented={exercise.setup.is_vented(vessel)}
        hazard={exercise.halted_by()}
      />
    }
    for valve in Valve.all {
      <ValveBody valve={valve} is_open={exercise.setup.is_open(valve)}/>
    }
    if not exercise.is_over() { <Streams exercise={exercise}/> }
    for end in End.all { <Stand mouth={mouth(end, none)}/> }
    <HoseRun
      end={:intake}
      hose={exercise.cellar.intake}
      mouth={@intake}
      is_clear={@is_clear}
      is_flowing={@is_pumping}
    />
    <HoseRun
      end={:outlet}
      hose={exercise.cellar.outlet}
      mouth={@outlet}
      is_clear={@is_clear}
      is_flowing={@is_pumping}
    />
    <Pump is_running={@is_pumping}/>
    <IntakeEnd mouth={@intake}/>
    <OutletEnd mouth={@outlet} lever={exercise.setup.lever} next_out={next_out(exercise.cellar)}/>
  </svg>
}
