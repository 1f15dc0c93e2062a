// What counts as a loss, and which of the learner's moves is behind it.
import ./cellar { Stroke }
import ./fitting { End, Valve, Vessel }
import ./job { Job }
import ./liquid { Liquid }
import ./move { Step }

pub type Harm =
  | drained
  | spilled
  | leaked(Valve)
  | overflowed(Vessel)
  | contaminated(Vessel)
  | unrinsed
  | left_in_tank
  | left_in_hoses

pub fn Harm.is_on_floor(self) -> Bool { self is :spilled | :leaked(_) | :overflowed(_) }

// One liter that went wrong. Its step is a position in the log.
pub data Loss { harm: Harm, liquid: Liquid, step: Size }

// The losses in one stroke of the pump. There are two if a stray liter makes a tank overflow.
pub fn losses_in(stroke: Stroke, job: Job, log: [Step], is_rinsed: Bool) -> List<Loss> {
  proved require not log.is_empty()
  claim every loss in result { loss.step < log.size }

  var losses = List<Loss>()
  if stroke.leaving() is some(liquid) and harm_in(stroke, job, is_rinsed) is some(harm) {
    losses.push(Loss { harm, liquid, step: step_behind(harm, liquid, job, log) })
  }

  if stroke is :overflowed(vessel, entering, pushed_out) {
    harm = Harm.overflowed(vessel)
    losses.push(Loss { harm, liquid: pushed_out, step: step_behind(harm, entering, job, log) })
  }

  losses
}

// The harm done by the liter that left the line.
fn harm_in(stroke: Stroke, job: Job, is_rinsed: Bool) -> Harm? {
  match stroke {
    :sucked_air | :filled_hose => none
    :drained(liquid) => if job.is_precious(liquid) { :drained } else { none }
    :spilled(_) => :spilled
    :entered(vessel, liquid) | :overflowed(vessel, liquid, _) => {
      if not job.belongs_in(vessel, liquid) { return :contaminated(vessel) }
      if liquid == job.wine and not is_rinsed { :unrinsed } else { none }
    }
  }
}

// Finds the move to blame when this liquid, as it moved, did this harm. Where a hose was put in
// the wrong place, it's that coupling. Otherwise it's the move that last set the liquid flowing.
pub fn step_behind(harm: Harm, liquid: Liquid, job: Job, log: [Step]) -> Size {
  proved require not log.is_empty()
  claim result < log.size

  culprit = match harm {
    :left_in_tank | :left_in_hoses => none
    :leaked(valve) => last_uncovering(valve, log)
    else => wrong_coupling(harm, liquid, job, log) else last_release(harm, log)
  }

  culprit else (log.size - 1)
}

fn wrong_coupling(harm: Harm, liquid: Liquid, job: Job, log: [Step]) -> Size? {
  home = try job.home_of(liquid)

  // This wine was no part of the job, so it should never have been in the line.
  if liquid != job.wine { return last_coupling(:intake, home, log) }
  match harm {
    :unrinsed => last_coupling(:intake, home, log)
    :contaminated(vessel) => last_coupling(:outlet, vessel, log)
    :overflowed(vessel) if job.cellar.tank(vessel).room() < job.batch() =>
      last_coupling(:outlet, vessel, log)
    else => none
  }
}

fn last_coupling(end: End, vessel: Vessel, log: [Step]) -> Size? {
  log.find_last_where(
    step => step.move is :couple(moved, valve) and moved == end and valve.vessel == vessel
  )
}

// A valve starts to pour when it's opened, or when its hose is taken off.
fn last_uncovering(valve: Valve, log: [Step]) -> Size? {
  log.find_last_where(step => step.move is :open_valve(it) | :uncouple(_, it) and it == valve)
}

fn last_release(harm: Harm, log: [Step]) -> Size? {
  log.find_last_where(step => match step.move {
    :start_pump | :nudge | :turn(_) => true
    :uncouple(:outlet, _) => harm == :spilled
    :couple(:outlet, _) => harm != :drained
    else => false
  })
}
