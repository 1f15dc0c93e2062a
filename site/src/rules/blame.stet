// Picks the step that's blamed for a loss. blame_spec.stet says what the pick has to be.
import ./blame_spec { is_behind, is_last, is_straying }
import ./fitting { Valve, Vessel }
import ./job { Job }
import ./liquid { Liquid }
import ./loss { Harm, Loss, Misdraw }
import ./move { Move, Step }

// The loss when this liquid, as it moved, did this harm. It's blamed on the intake's coupling if
// the liter shouldn't have been drawn, or else on the outlet's if it was aimed at a wrong tank, or
// else on the move that last set it flowing. `inlet` is the step that let it into the line.
pub fn blamed_loss(harm: Harm, liquid: Liquid, inlet: Size?, job: Job, log: [Step]) -> Loss {
  proved require not log.is_empty()
  proved require if inlet is some(at) { at < log.size }
  claim result.harm == harm and result.liquid == liquid and result.step < log.size
  claim is_behind(result.step, harm, liquid, inlet, job, log)

  // The tank that the lesson names is the one that the blamed step put the intake on.
  claim if result.misdraw is some(:other_tank(vessel)) {
    vessel != job.source
      and log[result.step].move is :couple(:intake, valve)
      and valve.vessel == vessel
  }

  if inlet is some(step) and misdraw_by(log[step].move, harm, liquid, job) is some(misdraw) {
    return Loss { harm, liquid, step, misdraw }
  }

  culprit = wrong_aim(harm, liquid, job, log) else last_release(harm, liquid, job, log)
  Loss { harm, liquid, step: culprit else (log.size - 1) }
}

// Why this coupling of the intake shouldn't have drawn the liter, if that's the mistake.
fn misdraw_by(coupling: Move, harm: Harm, liquid: Liquid, job: Job) -> Misdraw? {
  if not job.is_tank_wine(liquid) { return none }
  match harm {
    :leaked(_) | :left_in_tank | :left_in_hoses => none
    _ if liquid != job.wine => :other_wine
    :unrinsed => :no_rinse
    :drained | :spilled => {
      :couple(:intake, valve) = coupling else return none
      if valve.vessel == :tub or valve.vessel == job.source {
        none
      } else {
        :other_tank(valve.vessel)
      }
    }
    :contaminated(_) | :overflowed(_) => none
  }
}

// The outlet's last coupling to a tank that the job's wine shouldn't have been sent to.
fn wrong_aim(harm: Harm, liquid: Liquid, job: Job, log: [Step]) -> Size? {
  if liquid != job.wine { return none }
  match harm {
    :contaminated(vessel) => last_aiming(vessel, log)
    :overflowed(vessel) if job.is_wrong_tank(vessel) => last_aiming(vessel, log)
    else => none
  }
}

fn last_aiming(vessel: Vessel, log: [Step]) -> Size? {
  log.find_last_where(step => step.move is :couple(:outlet, valve) and valve.vessel == vessel)
}

// The move that last set the liquid flowing. There's none for wine that was left behind.
fn last_release(harm: Harm, liquid: Liquid, job: Job, log: [Step]) -> Size? {
  if harm is :left_in_tank | :left_in_hoses { return none }
  if harm is :leaked(valve) { return last_uncovering(valve, log) }

  // Coupling the wine to a right tank is no mistake, even if the pump is running by then.
  is_overfill = harm is :overflowed(_) and liquid == job.wine
  log.find_last_where(step => match step.move {
    :start_pump | :nudge | :turn(_) => true
    :uncouple(:outlet, _) => harm == :spilled
    :couple(:outlet, _) => harm != :drained and not is_overfill
    else => false
  })
}

// A valve starts to pour when it's opened, or when its hose is taken off.
pub fn last_uncovering(valve: Valve, log: [Step]) -> Size? {
  log.find_last_where(step => step.move is :open_valve(it) | :uncouple(_, it) and it == valve)
}

// A liter's inlet is the coupling that answers for its being in the line. That's the one that draws
// it, unless it had strayed into this tank. Then it's the last that was blamed for sending it
// there.
pub fn inlet_of(liquid: Liquid, vessel: Vessel, job: Job, log: [Step], losses: [Loss]) -> Size? {
  proved require every loss in losses { loss.step < log.size }
  claim if liquid == job.wine or job.cellar.tank(vessel).liters.has(liquid) {
    if result is some(at) {
      is_last(at, log, move => move is :couple(:intake, _))
    } else {
      every step in log { step.move is not :couple(:intake, _) }
    }
  } else if result is some(step) {
    losses.any(loss => is_straying(loss, liquid, vessel) and loss.step == step)
      and log[step].move is :couple(:intake, _)
      and every at, loss in losses {
        // Any other coupling that sent it there did so earlier.
        if is_straying(loss, liquid, vessel) and log[loss.step].move is :couple(:intake, _) {
          any later in at..losses.size {
            is_straying(losses[later], liquid, vessel) and losses[later].step == step
          }
        }
      }
  } else {
    every loss in losses {
      not is_straying(loss, liquid, vessel) or log[loss.step].move is not :couple(:intake, _)
    }
  }

  if liquid == job.wine or job.cellar.tank(vessel).amount(liquid) > 0 {
    return log.find_last_where(step => step.move is :couple(:intake, _))
  }

  straying = losses.last_where(
    loss => loss.harm == :contaminated(vessel)
      and loss.liquid == liquid
      and log[loss.step].move is :couple(:intake, _)
  )
  straying?.step
}
