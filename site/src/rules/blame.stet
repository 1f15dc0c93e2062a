// Picks the step that's blamed for a loss. blame_spec.stet says what the pick has to be.
import ./blame_spec { is_behind, is_last }
import ./fitting { Valve, Vessel }
import ./job { Job }
import ./liquid { Liquid }
import ./loss { Harm, Loss }
import ./move { Move, Step }

// Finds the move to blame when this liquid, as it moved, did this harm. Where a hose was put in
// the wrong place, it's that coupling. Otherwise it's the move that last set the liquid flowing.
pub fn step_behind(harm: Harm, liquid: Liquid, inlet: Size?, job: Job, log: [Step]) -> Size {
  proved require not log.is_empty()
  proved require if inlet is some(at) { at < log.size }
  claim result < log.size
  claim is_behind(result, harm, liquid, inlet, job, log)

  culprit = match harm {
    :left_in_tank | :left_in_hoses => none
    :leaked(valve) => last_uncovering(valve, log)
    else => wrong_coupling(harm, liquid, inlet, job, log) else last_release(harm, liquid, job, log)
  }

  culprit else (log.size - 1)
}

fn wrong_coupling(harm: Harm, liquid: Liquid, inlet: Size?, job: Job, log: [Step]) -> Size? {
  if not job.is_precious(liquid) { return none }

  // This wine was no part of the job, so it should never have been in the line.
  if liquid != job.wine { return inlet }
  match harm {
    :unrinsed => inlet
    :drained | :spilled if wrong_source(log[try inlet].move, job) is not none => inlet
    :contaminated(vessel) => last_aiming(vessel, log)
    :overflowed(vessel) if job.is_wrong_tank(vessel) => last_aiming(vessel, log)
    else => none
  }
}

// The tank that this move put the intake on, if it's one of the three and not the one to rack.
pub fn wrong_source(move: Move, job: Job) -> Vessel? {
  :couple(:intake, valve) = move else return none
  if valve.vessel == :tub or valve.vessel == job.source { none } else { valve.vessel }
}

fn last_aiming(vessel: Vessel, log: [Step]) -> Size? {
  log.find_last_where(step => step.move is :couple(:outlet, valve) and valve.vessel == vessel)
}

// A valve starts to pour when it's opened, or when its hose is taken off.
pub fn last_uncovering(valve: Valve, log: [Step]) -> Size? {
  log.find_last_where(step => step.move is :open_valve(it) | :uncouple(_, it) and it == valve)
}

fn last_release(harm: Harm, liquid: Liquid, job: Job, log: [Step]) -> Size? {
  // Coupling the wine to a right tank is no mistake, even if the pump is running by then.
  is_overfill = harm is :overflowed(_) and liquid == job.wine
  log.find_last_where(step => match step.move {
    :start_pump | :nudge | :turn(_) => true
    :uncouple(:outlet, _) => harm == :spilled
    :couple(:outlet, _) => harm != :drained and not is_overfill
    else => false
  })
}

// A liter's inlet is the coupling that answers for its being in the line. That's the one that draws
// it, unless it had strayed into this tank. Then it's the last that was blamed for sending it
// there.
pub fn inlet_of(liquid: Liquid, vessel: Vessel, job: Job, log: [Step], losses: [Loss]) -> Size? {
  proved require every loss in losses { loss.step < log.size }
  claim if liquid == job.wine or job.cellar.tank(vessel).liters.has(liquid) {
    if result is some(at) {
      is_last(at, log, move => move is :couple(:intake, _))
    } else {
      every step in log { step.move is not :couple(:intake, _) }
    }
  } else if result is some(step) {
    losses.has(Loss { harm: :contaminated(vessel), liquid, step })
      and log[step].move is :couple(:intake, _)
      and every at, loss in losses {
        // Any other coupling that sent it there did so earlier.
        if loss.harm == :contaminated(vessel)
            and loss.liquid == liquid
            and log[loss.step].move is :couple(:intake, _) {
          any later in at..losses.size { losses[later] == Loss { ..loss, step } }
        }
      }
  } else {
    every loss in losses {
      loss.harm != :contaminated(vessel)
        or loss.liquid != liquid
        or log[loss.step].move is not :couple(:intake, _)
    }
  }

  if liquid == job.wine or job.cellar.tank(vessel).amount(liquid) > 0 {
    return log.find_last_where(step => step.move is :couple(:intake, _))
  }

  straying = losses.last_where(
    loss => loss.harm == :contaminated(vessel)
      and loss.liquid == liquid
      and log[loss.step].move is :couple(:intake, _)
  )
  straying?.step
}
