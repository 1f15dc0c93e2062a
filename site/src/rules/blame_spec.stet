// What the claims say of blame: is_behind is the rule, could_cause and drew_it say that it's fair,
// and blame_is_fair proves that the one gives the other. Nothing here calls blame.stet, since a
// slip would then change both the code and its check.
import ./cellar { Cellar, within_reach }
import ./fitting { Valve, Vessel }
import ./job { Job }
import ./liquid { Liquid }
import ./loss { Harm, Loss }
import ./move { Move, Step }
import ./setup { Setup }

// Whether this is the step to blame, when this liquid's moving did this harm.
pub spec fn is_behind(
  at: Size,
  harm: Harm,
  liquid: Liquid,
  inlet: Size?,
  job: Job,
  log: [Step],
) -> Bool {
  opaque

  if inlet is some(coupling) and is_wrongly_drawn(harm, liquid, log[coupling].move, job) {
    at == coupling
  } else if log.any(step => is_wrong_aim(step.move, harm, liquid, job)) {
    is_last(at, log, move => is_wrong_aim(move, harm, liquid, job))
  } else if log.any(step => is_release(step.move, harm, liquid, job)) {
    is_last(at, log, move => is_release(move, harm, liquid, job))
  } else {
    at == log.size - 1
  }
}

// Whether the mistake was to let this liquid into the line at all, by this coupling.
spec fn is_wrongly_drawn(harm: Harm, liquid: Liquid, coupling: Move, job: Job) -> Bool {
  is_from_other_tank = coupling is :couple(:intake, valve)
    and valve.vessel is :one | :two | :three
    and valve.vessel != job.source
  harm is not :leaked(_) | :left_in_tank | :left_in_hoses
    and job.is_tank_wine(liquid)
    and (liquid != job.wine
      or harm == :unrinsed
      or (is_from_other_tank and harm is :drained | :spilled))
}

spec fn is_wrong_aim(move: Move, harm: Harm, liquid: Liquid, job: Job) -> Bool {
  liquid == job.wine and match harm {
    :contaminated(vessel) => aims_at(vessel, move)
    :overflowed(vessel) => aims_at(vessel, move) and not is_good_choice(vessel, job)
    else => false
  }
}

// Whether a move of this kind sets liquid flowing toward this harm.
spec fn is_release(move: Move, harm: Harm, liquid: Liquid, job: Job) -> Bool {
  is_run = move is :start_pump | :nudge | :turn(_)
  match harm {
    :left_in_tank | :left_in_hoses => false
    :leaked(valve) => move is :open_valve(it) | :uncouple(_, it) and it == valve
    :drained => is_run
    :spilled => is_run or move is :couple(:outlet, _) | :uncouple(:outlet, _)
    :overflowed(_) if liquid == job.wine => is_run
    else => is_run or move is :couple(:outlet, _)
  }
}

// A tank that may take the wine, and that holds all of it if any such tank does. A learner who
// chose one is never blamed for the choice when it overflows, and one who chose another always is.
spec fn is_good_choice(vessel: Vessel, job: Job) -> Bool {
  job.receivers().has(vessel) and every other in job.receivers() {
    if job.cellar.tank(other).room() >= job.batch() {
      job.cellar.tank(vessel).room() >= job.batch()
    }
  }
}

spec fn aims_at(vessel: Vessel, move: Move) -> Bool {
  move is :couple(:outlet, valve) and valve.vessel == vessel
}

// Whether this step is the last of its kind in the log.
pub spec fn is_last(at: Size, log: [Step], is_kind: fn(Move) -> Bool) -> Bool {
  is_kind(log[at].move) and every later in at + 1..log.size { not is_kind(log[later].move) }
}

// Whether this loss is a liter of this liquid that went into this tank, where it doesn't belong.
pub spec fn is_straying(loss: Loss, liquid: Liquid, vessel: Vessel) -> Bool {
  loss.harm == :contaminated(vessel) and loss.liquid == liquid
}

// What a learner would say against a debrief: "that step can't have done that". This knows nothing
// of how the step is picked, so it doesn't share that rule's mistakes.
pub spec fn could_cause(move: Move, loss: Loss, job: Job) -> Bool {
  harm = loss.harm
  is_past_lever = harm is :spilled | :overflowed(_) | :contaminated(_) | :unrinsed
  is_by_pump = is_past_lever or harm == :drained
  match move {
    :start_pump | :nudge => is_by_pump
    :turn(:drain) => harm == :drained
    :turn(:tank) => is_past_lever
    :couple(:outlet, valve) =>
      harm == :unrinsed or harm == :contaminated(valve.vessel) or harm == :overflowed(valve.vessel)

    // What overflows needn't be what was drawn. The job's wine can be drawn with no rinse from any
    // tank that it has got to, and thrown away from one that it should have stayed in.
    :couple(:intake, valve) => is_by_pump
      and (harm is :overflowed(_)
        or (harm == :unrinsed and loss.liquid == job.wine)
        or (harm is :drained | :spilled and loss.liquid == job.wine and valve != :water)
        or job.cellar.tank(valve.vessel).liters.has(loss.liquid))
    :uncouple(end, valve) => harm == :leaked(valve) or (end == :outlet and harm == :spilled)
    :open_valve(valve) => harm == :leaked(valve)
    :finish => harm is :left_in_tank | :left_in_hoses
    :check(_) | :close_valve(_) | :open_vent(_) | :close_vent(_) | :stop_pump | :sweep => false
  }
}

// A liter that the pump drew, and the step that put the intake where it was.
pub data Draw { liquid: Liquid, coupling: Size }

// What the next stroke draws, which is one liter or none.
pub spec fn next_draws(cellar: Cellar, setup: Setup, log: [Step]) -> [Draw] {
  liquid = within_reach(cellar, setup.intake) else return []
  coupling = log.find_last_where(step => step.move is :couple(:intake, _)) else return []
  [Draw { liquid, coupling }]
}

// If this loss is blamed on a coupling of the intake, its liquid was drawn through that coupling.
pub spec fn drew_it(loss: Loss, log: [Step], draws: [Draw]) -> Bool {
  if log[loss.step].move is :couple(:intake, _) and loss.harm is not :overflowed(_) {
    draws.has(Draw { liquid: loss.liquid, coupling: loss.step })
  }
}

// An inlet is a coupling that drew this liquid. Unless that's the job's wine, which is meant to
// move, it drew it from a tank that began with it.
pub spec fn is_inlet_of(
  inlet: Size?,
  liquid: Liquid,
  job: Job,
  log: [Step],
  draws: [Draw],
) -> Bool {
  coupling = inlet else return true
  coupling < log.size
    and log[coupling].move is :couple(:intake, valve)
    and (liquid == job.wine or job.cellar.tank(valve.vessel).liters.has(liquid))
    and draws.has(Draw { liquid, coupling })
}

pub spec fn are_inlets_of(
  inlets: [Size?],
  line: [Liquid],
  job: Job,
  log: [Step],
  draws: [Draw],
) -> Bool {
  inlets.size == line.size
    and every at, inlet in inlets { is_inlet_of(inlet, line[at], job, log, draws) }
}

// The log tells how the lever, the hoses and the open valves came to be as they are.
pub spec fn explains(log: [Step], setup: Setup) -> Bool {
  explains_lever(log, setup)
    and explains_intake(log, setup)
    and explains_outlet(log, setup)
    and every valve: Valve {
      if setup.open_valves.has(valve) { log.any(step => step.move == :open_valve(valve)) }
    }
}

spec fn explains_lever(log: [Step], setup: Setup) -> Bool {
  every at, step in log {
    if step.move is :turn(lever) and setup.lever != lever {
      any later in at + 1..log.size { log[later].move is :turn(_) }
    }
  }
}

spec fn explains_intake(log: [Step], setup: Setup) -> Bool {
  valve = setup.intake else return true
  log.any(step => step.move == :couple(:intake, valve)) and every at, step in log {
    if step.move is :couple(:intake, other) and other != valve {
      any later in at + 1..log.size { log[later].move is :couple(:intake, _) }
    }
  }
}

spec fn explains_outlet(log: [Step], setup: Setup) -> Bool {
  every at, step in log {
    if step.move is :couple(:outlet, valve) and setup.outlet != valve {
      any later in at + 1..log.size {
        log[later].move is :couple(:outlet, _)
          or (setup.outlet is none and log[later].move is :uncouple(:outlet, _))
      }
    }
  }
}

// Whether the pump can do this harm, with the lever and the outlet as they are.
spec fn is_set_for(setup: Setup, harm: Harm) -> Bool {
  match harm {
    :drained => setup.lever == :drain
    :spilled => setup.lever == :tank and setup.outlet is none
    :contaminated(vessel) | :overflowed(vessel) =>
      setup.lever == :tank and setup.outlet?.vessel == vessel
    :unrinsed => setup.lever == :tank and setup.outlet is not none
    :leaked(_) | :left_in_tank | :left_in_hoses => false
  }
}

// The step that the rule picks for the pump's loss is one that could have caused it.
pub proof fn blame_is_fair(
  loss: Loss,
  moved: Liquid,
  inlet: Size?,
  job: Job,
  log: [Step],
  setup: Setup,
  draws: [Draw],
) {
  require explains(log, setup) and log.any(step => step.move is :start_pump | :nudge)
  require is_set_for(setup, loss.harm) and (loss.harm is :overflowed(_) or loss.liquid == moved)
  require is_inlet_of(inlet, moved, job, log, draws)
  require loss.step < log.size and is_behind(loss.step, loss.harm, moved, inlet, job, log)
  claim could_cause(log[loss.step].move, loss, job) and drew_it(loss, log, draws)
}
