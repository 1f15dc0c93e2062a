// What counts as a loss, and which of the learner's moves is behind it.
import ./cellar { Stroke, sent_to_drain, sent_to_floor, sent_to_tank }
import ./fitting { Valve, Vessel }
import ./job { Job }
import ./liquid { Liquid }
import ./move { Move, Step }
import ./rinse { Lining, is_rinsed_for }
import ./tank { one_if }

pub type Harm =
  | drained
  | spilled
  | leaked(Valve)
  | overflowed(Vessel)
  | contaminated(Vessel)
  | unrinsed
  | left_in_tank
  | left_in_hoses

pub fn Harm.is_on_floor(self) -> Bool { self is :spilled | :leaked(_) | :overflowed(_) }

// One liter that went wrong. Its step is a position in the log.
pub data Loss { harm: Harm, liquid: Liquid, step: Size }

// Sweeping forgives a spill of anything that may go down the drain, which a tank's wine may not.
pub fn Loss.is_forgiven_by_sweep(self, job: Job) -> Bool {
  @harm.is_on_floor() and not job.is_precious(@liquid)
}

// The losses in one stroke of the pump. There are two if a stray liter makes a tank overflow.
// `inlet` is the step that let the leaving liter into the line.
pub fn losses_in(
  stroke: Stroke,
  inlet: Size?,
  job: Job,
  log: [Step],
  lining: Lining,
) -> List<Loss> {
  proved require log.any(step => step.move is :start_pump | :nudge)
  proved require if inlet is some(at) { at < log.size }
  claim every loss in result { loss.step < log.size }
  claim every liquid: Liquid {
    result.count(loss => loss.liquid == liquid and loss.harm.is_on_floor())
      == one_if(sent_to_floor(stroke), liquid)
  }

  claim every liquid: Liquid {
    result.count(loss => loss.liquid == liquid and loss.harm == :drained)
      == if job.is_precious(liquid) { one_if(sent_to_drain(stroke), liquid) } else { 0 }
  }

  claim every vessel: Vessel {
    every liquid: Liquid {
      result.count(loss => loss.liquid == liquid and loss.harm == :contaminated(vessel))
        == if job.belongs_in(vessel, liquid) {
          0
        } else {
          one_if(sent_to_tank(stroke, vessel), liquid)
        }
    }
  }

  claim every wine: Liquid {
    result.count(loss => loss.liquid == wine and loss.harm == :unrinsed)
      == Int(delivers(wine, stroke, job) and not lining.is_fit_for(wine))
  }

  claim result.size
    == Int(sent_to_floor(stroke) is not none)
      + Int(stroke is :drained(liquid) and job.is_precious(liquid))
      + Int(is_stray(stroke, job))
      + Int(
        stroke.leaving() is some(wine)
          and delivers(wine, stroke, job)
          and not lining.is_fit_for(wine)
      )
  claim every loss in result { comes_of(stroke, loss) }

  // An overflow is traced by the liter that went in, and not by the one that was pushed out.
  claim every loss in result {
    stroke.leaving() is some(liquid) and is_behind(loss.step, loss.harm, liquid, inlet, job, log)
  }

  // When the job's wine makes a tank overflow, a learner who chose well is never blamed for the
  // choice. One who coupled the outlet to a wrong tank always is.
  claim if stroke is :overflowed(vessel, entering, _) and entering == job.wine {
    every loss in result {
      if loss.harm == :overflowed(vessel) {
        if is_good_choice(vessel, job) {
          is_last(loss.step, log, move => move is :start_pump | :nudge | :turn(_))
        } else if log.any(step => aims_at(vessel, step.move)) {
          is_last(loss.step, log, move => aims_at(vessel, move))
        }
      }
    }
  }

  var losses = List<Loss>()
  if stroke.leaving() is some(liquid) and harm_in(stroke, job, lining) is some(harm) {
    losses.push(Loss { harm, liquid, step: step_behind(harm, liquid, inlet, job, log) })
  }

  if stroke is :overflowed(vessel, entering, pushed_out) {
    harm = Harm.overflowed(vessel)
    step = step_behind(harm, entering, inlet, job, log)
    losses.push(Loss { harm, liquid: pushed_out, step })
  }

  losses
}

// The harm done by the liter that left the line.
fn harm_in(stroke: Stroke, job: Job, lining: Lining) -> Harm? {
  match stroke {
    :sucked_air | :filled_hose => none
    :drained(liquid) => if job.is_precious(liquid) { :drained } else { none }
    :spilled(_) => :spilled
    :entered(vessel, liquid) | :overflowed(vessel, liquid, _) => {
      if not job.belongs_in(vessel, liquid) { return :contaminated(vessel) }
      if liquid.is_wine and not lining.is_fit_for(liquid) { :unrinsed } else { none }
    }
  }
}

// A liter's inlet is the coupling that answers for its being in the line. That's the one that draws
// it, unless it had strayed into this tank. Then it's the last that was blamed for sending it
// there.
pub fn inlet_of(liquid: Liquid, vessel: Vessel, job: Job, log: [Step], losses: [Loss]) -> Size? {
  proved require every loss in losses { loss.step < log.size }
  claim if liquid == job.wine or job.cellar.tank(vessel).liters.has(liquid) {
    if result is some(at) {
      is_last(at, log, move => move is :couple(:intake, _))
    } else {
      every step in log { step.move is not :couple(:intake, _) }
    }
  } else if result is some(step) {
    losses.has(Loss { harm: :contaminated(vessel), liquid, step })
      and log[step].move is :couple(:intake, _)
      and every at, loss in losses {
        // Any other coupling that sent it there did so earlier.
        if loss.harm == :contaminated(vessel)
            and loss.liquid == liquid
            and log[loss.step].move is :couple(:intake, _) {
          any later in at..losses.size { losses[later] == Loss { ..loss, step } }
        }
      }
  } else {
    every loss in losses {
      loss.harm != :contaminated(vessel)
        or loss.liquid != liquid
        or log[loss.step].move is not :couple(:intake, _)
    }
  }

  if liquid == job.wine or job.cellar.tank(vessel).amount(liquid) > 0 {
    return log.find_last_where(step => step.move is :couple(:intake, _))
  }

  straying = losses.last_where(
    loss => loss.harm == :contaminated(vessel)
      and loss.liquid == liquid
      and log[loss.step].move is :couple(:intake, _)
  )
  straying?.step
}

// Finds the move to blame when this liquid, as it moved, did this harm. Where a hose was put in
// the wrong place, it's that coupling. Otherwise it's the move that last set the liquid flowing.
pub fn step_behind(harm: Harm, liquid: Liquid, inlet: Size?, job: Job, log: [Step]) -> Size {
  proved require not log.is_empty()
  proved require if inlet is some(at) { at < log.size }
  claim result < log.size
  claim is_behind(result, harm, liquid, inlet, job, log)

  culprit = match harm {
    :left_in_tank | :left_in_hoses => none
    :leaked(valve) => last_uncovering(valve, log)
    else => wrong_coupling(harm, liquid, inlet, job, log) else last_release(harm, liquid, job, log)
  }

  culprit else (log.size - 1)
}

fn wrong_coupling(harm: Harm, liquid: Liquid, inlet: Size?, job: Job, log: [Step]) -> Size? {
  if not job.is_precious(liquid) { return none }

  // This wine was no part of the job, so it should never have been in the line.
  if liquid != job.wine { return inlet }
  match harm {
    :unrinsed => inlet
    :drained | :spilled if wrong_source(log[try inlet].move, job) is not none => inlet
    :contaminated(vessel) => last_aiming(vessel, log)
    :overflowed(vessel) if job.is_wrong_tank(vessel) => last_aiming(vessel, log)
    else => none
  }
}

// The tank that this move put the intake on, if it's one of the three and not the one to rack.
pub fn wrong_source(move: Move, job: Job) -> Vessel? {
  :couple(:intake, valve) = move else return none
  if valve.vessel == :tub or valve.vessel == job.source { none } else { valve.vessel }
}

fn last_aiming(vessel: Vessel, log: [Step]) -> Size? {
  log.find_last_where(step => step.move is :couple(:outlet, valve) and valve.vessel == vessel)
}

// A valve starts to pour when it's opened, or when its hose is taken off.
pub fn last_uncovering(valve: Valve, log: [Step]) -> Size? {
  log.find_last_where(step => step.move is :open_valve(it) | :uncouple(_, it) and it == valve)
}

fn last_release(harm: Harm, liquid: Liquid, job: Job, log: [Step]) -> Size? {
  // Coupling the wine to a right tank is no mistake, even if the pump is running by then.
  is_overfill = harm is :overflowed(_) and liquid == job.wine
  log.find_last_where(step => match step.move {
    :start_pump | :nudge | :turn(_) => true
    :uncouple(:outlet, _) => harm == :spilled
    :couple(:outlet, _) => harm != :drained and not is_overfill
    else => false
  })
}

spec fn comes_of(stroke: Stroke, loss: Loss) -> Bool {
  match loss.harm {
    :drained => stroke == :drained(loss.liquid)
    :spilled => stroke == :spilled(loss.liquid)
    :overflowed(vessel) =>
      stroke is :overflowed(it, _, liquid) and it == vessel and liquid == loss.liquid
    :contaminated(vessel) => sent_to_tank(stroke, vessel) == loss.liquid
    :unrinsed => stroke is :entered(_, liquid) | :overflowed(_, liquid, _) and liquid == loss.liquid
    :leaked(_) | :left_in_tank | :left_in_hoses => false
  }
}

// Whether this is the step to blame, when this liquid's moving did this harm.
pub spec fn is_behind(
  at: Size,
  harm: Harm,
  liquid: Liquid,
  inlet: Size?,
  job: Job,
  log: [Step],
) -> Bool {
  opaque

  if inlet is some(coupling) and is_wrongly_drawn(harm, liquid, log[coupling].move, job) {
    at == coupling
  } else if log.any(step => is_wrong_aim(step.move, harm, liquid, job)) {
    is_last(at, log, move => is_wrong_aim(move, harm, liquid, job))
  } else if log.any(step => is_release(step.move, harm, liquid, job)) {
    is_last(at, log, move => is_release(move, harm, liquid, job))
  } else {
    at == log.size - 1
  }
}

// Whether the mistake was to let this liquid into the line at all, by this coupling.
spec fn is_wrongly_drawn(harm: Harm, liquid: Liquid, coupling: Move, job: Job) -> Bool {
  is_from_other_tank = coupling is :couple(:intake, valve)
    and valve.vessel is :one | :two | :three
    and valve.vessel != job.source
  harm is not :leaked(_) | :left_in_tank | :left_in_hoses
    and job.is_precious(liquid)
    and (liquid != job.wine
      or harm == :unrinsed
      or (is_from_other_tank and harm is :drained | :spilled))
}

spec fn is_wrong_aim(move: Move, harm: Harm, liquid: Liquid, job: Job) -> Bool {
  liquid == job.wine and match harm {
    :contaminated(vessel) => aims_at(vessel, move)
    :overflowed(vessel) => aims_at(vessel, move) and not is_good_choice(vessel, job)
    else => false
  }
}

// Whether a move of this kind sets liquid flowing toward this harm.
spec fn is_release(move: Move, harm: Harm, liquid: Liquid, job: Job) -> Bool {
  is_run = move is :start_pump | :nudge | :turn(_)
  match harm {
    :left_in_tank | :left_in_hoses => false
    :leaked(valve) => move is :open_valve(it) | :uncouple(_, it) and it == valve
    :drained => is_run
    :spilled => is_run or move is :couple(:outlet, _) | :uncouple(:outlet, _)
    :overflowed(_) if liquid == job.wine => is_run
    else => is_run or move is :couple(:outlet, _)
  }
}

// A tank that may take the wine, and that holds all of it if any such tank does.
spec fn is_good_choice(vessel: Vessel, job: Job) -> Bool {
  job.receivers().has(vessel) and every other in job.receivers() {
    if job.cellar.tank(other).room() >= job.batch() {
      job.cellar.tank(vessel).room() >= job.batch()
    }
  }
}

spec fn aims_at(vessel: Vessel, move: Move) -> Bool {
  move is :couple(:outlet, valve) and valve.vessel == vessel
}

// Whether this step is the last of its kind in the log.
spec fn is_last(at: Size, log: [Step], is_kind: fn(Move) -> Bool) -> Bool {
  is_kind(log[at].move) and every later in at + 1..log.size { not is_kind(log[later].move) }
}

// The liters of a wine that reached a tank of their own through a line that wasn't rinsed for them.
pub spec fn unrinsed_liters(wine: Liquid, strokes: [Stroke], job: Job) -> Int {
  claim result >= 0

  stroke = strokes.last() else return 0
  before = strokes[..strokes.size - 1]
  unrinsed_liters(wine, before, job)
    + Int(delivers(wine, stroke, job) and not is_rinsed_for(wine, before, job))
}

// Whether this stroke put a liter of this wine in a tank where it belongs.
spec fn delivers(wine: Liquid, stroke: Stroke, job: Job) -> Bool {
  stroke is :entered(vessel, liquid) | :overflowed(vessel, liquid, _)
    and liquid == wine
    and wine.is_wine
    and job.belongs_in(vessel, wine)
}

// Whether this stroke put a liter in a tank where it doesn't belong.
pub spec fn is_stray(stroke: Stroke, job: Job) -> Bool {
  stroke is :entered(vessel, liquid) | :overflowed(vessel, liquid, _)
    and not job.belongs_in(vessel, liquid)
}

pub proof fn counts_one_more(strokes: [Stroke], stroke: Stroke, job: Job) {
  claim every wine: Liquid {
    unrinsed_liters(wine, strokes + [stroke], job)
      == unrinsed_liters(wine, strokes, job)
        + Int(delivers(wine, stroke, job) and not is_rinsed_for(wine, strokes, job))
  }

  claim Liquid.all.sum(wine => unrinsed_liters(wine, strokes + [stroke], job))
    == Liquid.all.sum(wine => unrinsed_liters(wine, strokes, job)) + Int(
      stroke.leaving() is some(wine)
        and delivers(wine, stroke, job)
        and not is_rinsed_for(wine, strokes, job)
    )
}

// If the spills match the floor and the swept wine liquid by liquid, then so do their totals.
pub proof fn spills_add_up(losses: [Loss], floor: [Liquid], swept: [Liquid], job: Job) {
  require every liquid: Liquid {
    losses.count(loss => loss.liquid == liquid and loss.harm.is_on_floor())
      == floor.count(it => it == liquid)
        + if job.is_precious(liquid) { swept.count(it => it == liquid) } else { 0 }
  }

  claim losses.count(loss => loss.harm.is_on_floor())
    == floor.size + swept.count(liquid => job.is_precious(liquid))
  claim losses.count(loss => loss.is_forgiven_by_sweep(job))
    == floor.size - floor.count(liquid => job.is_precious(liquid))

  spills_split_by_liquid(losses, job)
  liters_split_by_liquid(floor, job)
  liters_split_by_liquid(swept, job)
}

proof fn spills_split_by_liquid(losses: [Loss], job: Job) {
  claim losses.count(loss => loss.harm.is_on_floor()) == Liquid.all.sum(
    liquid => losses.count(loss => loss.liquid == liquid and loss.harm.is_on_floor())
  )
  claim losses.count(loss => loss.is_forgiven_by_sweep(job))
    == Liquid.all.sum(liquid => if job.is_precious(liquid) {
      0
    } else {
      losses.count(loss => loss.liquid == liquid and loss.harm.is_on_floor())
    })

  if losses.size > 0 { spills_split_by_liquid(losses[..losses.size - 1], job) }
}

proof fn liters_split_by_liquid(liters: [Liquid], job: Job) {
  claim liters.size == Liquid.all.sum(liquid => liters.count(it => it == liquid))
  claim liters.count(liquid => job.is_precious(liquid))
    == Liquid.all.sum(liquid => if job.is_precious(liquid) {
      liters.count(it => it == liquid)
    } else {
      0
    })

  if liters.size > 0 { liters_split_by_liquid(liters[..liters.size - 1], job) }
}
