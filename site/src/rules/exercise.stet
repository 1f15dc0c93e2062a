// One attempt at a job. It changes by the learner's moves, and by time passing.
import ./blame { blamed_loss, inlet_of }
import ./blame_spec {
  Draw, are_inlets_of, blame_is_fair, could_cause, drew_it, explains, is_behind, is_inlet_of,
  next_draws,
}
import ./cellar {
  Cellar, Stroke, is_bare_and_open, is_poured, is_pumped, is_swept, sent_to_tank, total,
  within_reach,
}
import ./fitting { Valve, Vessel }
import ./hose { as_liters }
import ./job { Job }
import ./liquid { Liquid, liters_of }
import ./loss { Loss, losses_in }
import ./loss_counts { counts_one_more, is_stray, spills_add_up, unrinsed_liters }
import ./move { Move, Step }
import ./rinse { Lining, follows_the_rule, is_lining_of }
import ./setup { Hazard, Setup, is_applied, is_safe_to_pump }
import ./tank { one_if }

pub type Status = resting | pumping | halted(Hazard) | finished

pub type Exercise {
  pub readonly job: Job,
  pub readonly cellar: Cellar,
  pub readonly setup: Setup,
  pub readonly status: Status = :resting,
  pub readonly log: List<Step> = [],
  pub readonly losses: List<Loss> = [],
  pub readonly lining: Lining,

  // For each liter in the line, in order, the coupling that answers for its being there. There's
  // none for what the last job left.
  pub readonly inlets: List<Size?>,

  // Every stroke of the pump so far, for claims about what has been through the line.
  pub readonly strokes: ProofOnly<List<Stroke>> = proof_only([]),

  // Every liter that the pump has drawn, for claims about which coupling let it in.
  pub readonly draws: ProofOnly<List<Draw>> = proof_only([]),

  // Every liter that has been swept up, for claims about how the drain came by its wine.
  pub readonly swept: ProofOnly<List<Liquid>> = proof_only([]),

  // The cellar as it was just before each step of the log, for claims about going back.
  pub readonly cellars_before: ProofOnly<List<Cellar>> = proof_only([]),
}
  claim @cellars_before.size == @log.size
  // Every liter that the job began with is still somewhere, and no other has appeared.
  claim every liquid: Liquid { total(@cellar, liquid) == total(@job.cellar, liquid) }
  // No tank or hose stretches to hold more.
  claim every vessel: Vessel {
    @cellar.tank(vessel).capacity == @job.cellar.tank(vessel).capacity
  }
  claim @cellar.intake.capacity == @job.cellar.intake.capacity
    and @cellar.outlet.capacity == @job.cellar.outlet.capacity
  // A valve takes one hose.
  claim @setup.intake is none or @setup.intake != @setup.outlet
  // The pump is never left running against a closed valve or an unvented tank.
  claim if @status == :pumping { is_safe_to_pump(@setup) }
  // A halt's explanation is the hazard that's really there.
  claim if @status is :halted(hazard) { @setup.hazard() == hazard }
  // A running pump was started by a step of the log, so there's always a run to blame.
  claim if @status == :pumping { @log.any(step => step.move == :start_pump) }
  // Each loss names a step of the log, and one that could have caused it.
  claim every loss in @losses { loss.step < @log.size }
  claim every loss in @losses { could_cause(@log[loss.step].move, loss, @job) }
  claim explains(@log, @setup)
  // A coupling of the intake is blamed only for a wine that really was drawn through it.
  claim every loss in @losses { drew_it(loss, @log, @draws) }
  // Each liter in the line has its own inlet.
  claim are_inlets_of(@inlets, @cellar.outlet.liters + @cellar.intake.liters, @job, @log, @draws)
  // A finished job's last step is finishing, and stopping the pump never halts it.
  claim if @status == :finished { @log.last()?.move == :finish }
  claim if @status is :halted(_) { @log.last()?.move != :stop_pump }
  // Each liter on the floor is a loss, and so is each liter of a tank's wine in the drain. If that
  // wine was swept there, its loss is still the spill.
  claim every liquid: Liquid {
    @losses.count(loss => loss.liquid == liquid and loss.harm.is_on_floor())
      == liters_of(liquid, @cellar.floor)
        + if @job.is_tank_wine(liquid) { @swept.count(it => it == liquid) } else { 0 }
  }
  claim every liquid: Liquid {
    @losses.count(loss => loss.liquid == liquid and loss.harm == :drained)
      == if @job.is_tank_wine(liquid) {
        liters_of(liquid, @cellar.drain) - @swept.count(it => it == liquid)
      } else {
        0
      }
  }
  // Nothing is forgiven in an attempt with no sweep.
  claim @swept.is_empty() or @log.any(step => step.move == :sweep)
  // Nothing gets into a tank where it doesn't belong without a loss that says so.
  claim every vessel: Vessel {
    every liquid: Liquid {
      if not @job.belongs_in(vessel, liquid) {
        @cellar.tank(vessel).amount(liquid)
          <= @job.cellar.tank(vessel).amount(liquid)
            + @losses.count(loss => loss.liquid == liquid and loss.harm == :contaminated(vessel))
      }
    }
  }
  // Each liter of wine that reached a tank through an unrinsed line is a loss.
  claim is_lining_of(@lining, @strokes, @job)
  claim every wine: Liquid {
    @losses.count(loss => loss.liquid == wine and loss.harm == :unrinsed)
      == unrinsed_liters(wine, @strokes, @job)
  }
  // Nothing else is a loss.
  claim @losses.size == liters_harmed(@job, @cellar, @strokes)
  // Nothing happens before the learner's first move.
  claim if @log.is_empty() { @status == :resting and @setup.open_valves.is_empty() }

pub fn Exercise.new(take job: Job) -> Exercise {
  claim identical(result.cellar, job.cellar) and identical(result.job, job)
  claim result.log.is_empty() and result.strokes.is_empty() and result.setup.open_vents.is_empty()
  claim result.setup.intake is none
    and result.setup.outlet == job.outlet
    and result.setup.lever == job.lever

  Exercise {
    cellar: job.cellar,
    setup: Setup { outlet: job.outlet, lever: job.lever },
    lining: Lining { rinse_liters: job.line_liters() },
    inlets: List<Size?>.filled(job.cellar.line().size, none),
    job,
  }
}

pub fn Exercise.is_over(self) -> Bool { @status is :halted(_) | :finished }

pub fn Exercise.halted_by(self) -> Hazard? {
  if @status is :halted(hazard) { hazard } else { none }
}

pub fn Exercise.has_checked(self, vessel: Vessel) -> Bool {
  vessel == :tub or vessel == @job.source or @log.any(step => step.move == :check(vessel))
}

pub fn Exercise.leaks(self) -> List<Valve> {
  claim every valve: Valve {
    result.has(valve)
      == (is_bare_and_open(@setup, valve) and within_reach(@cellar, valve) is not none)
  }

  Valve.all.filter(valve => @cellar.leaking(@setup, valve) is not none)
}

// The losses that still lie on the floor. Any spill before those is of wine that's been swept.
pub fn Exercise.unswept(self) -> List<Loss> {
  claim never panics
  claim result.size == @cellar.floor.size

  proof spills_add_up(@losses, @cellar.floor, @swept, @job)
  spills = @losses.filter(loss => loss.harm.is_on_floor())
  spills[spills.size - @cellar.floor.size..]
}

// A move is refused only if it's impossible or would change nothing. Mistakes are allowed.
pub fn Exercise.allows(self, move: Move) -> Bool {
  claim result == (@status is :resting | :pumping and is_possible(self, move))

  not @is_over() and match move {
    :check(vessel) => not @has_checked(vessel)
    :couple(end, valve) => @setup.coupling(end) is none and not @setup.has_hose_on(valve)
    :uncouple(end, valve) => @setup.coupling(end) == valve
    :open_valve(valve) => not @setup.is_open(valve)
    :close_valve(valve) => @setup.is_open(valve)
    :open_vent(vessel) => not @setup.is_vented(vessel)
    :close_vent(vessel) => vessel != :tub and @setup.is_vented(vessel)
    :turn(lever) => @setup.lever != lever
    :start_pump | :nudge => @status == :resting
    :stop_pump => @status == :pumping
    :sweep => @status == :resting and @leaks().is_empty() and not @cellar.floor.is_empty()
    :finish => @status == :resting and @leaks().is_empty()
  }
}

pub fn Exercise.make(edit self, move: Move) {
  spec turns_pump = move is :start_pump | :nudge or (old @status == :pumping and move != :stop_pump)

  // It halts exactly when the pump would turn unsafely.
  claim if (old self).allows(move) {
    (@status is :halted(_)) == (turns_pump and not is_safe_to_pump(@setup))
  }

  // An unsafe start is never just ignored. Unlike the rest, this doesn't go by what's allowed.
  claim if old @status == :resting
      and move is :start_pump | :nudge
      and not is_safe_to_pump(old @setup) {
    @status is :halted(_)
  }

  // A move that's allowed is made, and it's the last step of the log. No earlier step changes.
  claim if (old self).allows(move) {
    is_applied(move, old @setup, @setup)
      and if move == :nudge and old @log.last()?.move == :nudge {
        has_same_moves(@log, old @log)
      } else {
        has_same_moves(@log, old @log + [Step { move }])
      }
  } else {
    identical(self, old self)
  }

  claim if (old self).allows(move) and @status is not :halted(_) {
    @status == match move {
      :start_pump => :pumping
      :stop_pump => :resting
      :finish => :finished
      else => old @status
    }
  }

  // A safe nudge is one stroke of the pump, and no other move but a sweep shifts a liter. So one
  // that halts the exercise shifts none.
  claim if move == :nudge and old @status == :resting and is_safe_to_pump(old @setup) {
    has_stroked(old self, self)
  } else if move == :sweep and (old self).allows(move) {
    has_swept(old self, self)
  } else {
    identical(@cellar, old @cellar)
      and @losses == old @losses
      and @strokes == old @strokes
      and @inlets == old @inlets
  }

  // Only a stroke changes the log without adding a step.
  claim if @log.size == old @log.size and @log != old @log { @strokes.size > old @strokes.size }
  claim identical(@job, old @job)
  claim identical(
    @cellars_before,
    old @cellars_before + if @log.size > old @log.size { [old @cellar] } else { [] },
  )

  if not @allows(move) { return }

  // A run of nudges is one line of the log.
  if move != :nudge or @log.last()?.move != :nudge {
    @log.push(Step { move })
    @cellars_before = proof_only(@cellars_before + [@cellar])
  }

  @setup.apply(move)
  @status = status_after(move, @status, @setup)
  if move == :nudge and @status == :resting { @stroke() }
  if move == :sweep { @sweep() }
}

fn Exercise.sweep(edit self) {
  proved require @log.any(step => step.move == :sweep)
  claim has_swept(old self, self)
  claim identical(self, Exercise { ..old self, cellar: @cellar, losses: @losses, swept: @swept })

  proof spills_add_up(@losses, @cellar.floor, @swept, @job)
  @swept = proof_only(@swept + @cellar.floor)
  @cellar.sweep()
  @losses.retain(loss => not loss.is_forgiven_by_sweep(@job))
  prove @losses.size
    == old @losses.size - old @losses.count(loss => loss.is_forgiven_by_sweep(@job))
  prove @cellar.drain.count(liquid => @job.is_tank_wine(liquid))
    == old @cellar.drain.count(liquid => @job.is_tank_wine(liquid))
      + old @cellar.floor.count(liquid => @job.is_tank_wine(liquid))
}

fn status_after(move: Move, status: Status, setup: Setup) -> Status {
  if move == :finish { return :finished }
  runs = move == :start_pump or (status == :pumping and move != :stop_pump)
  if (runs or move == :nudge) and setup.hazard() is some(hazard) { return :halted(hazard) }
  if runs { :pumping } else { :resting }
}

// Lets a running pump move one liter.
pub fn Exercise.run_pump(edit self) {
  claim @is_over() == old @is_over()
  claim if old @status == :pumping {
    has_stroked(old self, self)
  } else {
    identical(self, old self)
  }

  claim identical(@job, old @job)
    and identical(@setup, old @setup)
    and has_same_moves(@log, old @log)

  if @status == :pumping { @stroke() }
}

fn Exercise.stroke(edit self) {
  proved require is_safe_to_pump(@setup) and not @is_over()
  proved require @log.any(step => step.move is :start_pump | :nudge)
  claim has_stroked(old self, self)
  claim identical(@job, old @job)
    and identical(@setup, old @setup)
    and has_same_moves(@log, old @log)

  @draws = proof_only(@draws + next_draws(@cellar, @setup, @log))
  if @setup.intake is some(valve) and @cellar.next_drawn(@setup) is some(liquid) {
    entering = inlet_of(liquid, valve.vessel, @job, @log, @losses)
    prove is_inlet_of(entering, liquid, @job, @log, @draws)
    @inlets.push(entering)
  }

  spec queue =
    @cellar.outlet.liters + @cellar.intake.liters + as_liters(within_reach(@cellar, @setup.intake))
  prove are_inlets_of(@inlets, queue, @job, @log, @draws)
  stroke = @cellar.pump(@setup)
  prove @cellar.outlet.liters + @cellar.intake.liters == queue[Int(stroke.leaving() is not none)..]
  inlet: Size? = if stroke.leaving() is none { none } else { @inlets.remove(0) }
  @strokes = proof_only(@strokes + [stroke])
  prove every vessel: Vessel {
    every liquid: Liquid {
      @cellar.tank(vessel).amount(liquid)
        <= old @cellar.tank(vessel).amount(liquid) + one_if(sent_to_tank(stroke, vessel), liquid)
    }
  }

  edit step = @log[@log.size - 1]
  if stroke == :sucked_air {
    // The pump has a cutout that keeps it from running dry.
    step.ran_dry = true
    @status = :resting
  } else {
    step.pumped += 1
  }

  lost = losses_in(stroke, inlet, @job, @log, @lining)
  prove explains(@log, @setup)
  prove if stroke.leaving() is some(liquid) { is_inlet_of(inlet, liquid, @job, @log, @draws) }
  prove every loss in lost {
    could_cause(@log[loss.step].move, loss, @job) and drew_it(loss, @log, @draws)
  } by {
    if stroke.leaving() is some(liquid) {
      blame_is_fair(loss, liquid, inlet, @job, @log, @setup, @draws)
    }
  }

  @losses.append(lost)
  prove @cellar.drain.count(liquid => @job.is_tank_wine(liquid))
    == old @cellar.drain.count(liquid => @job.is_tank_wine(liquid))
      + Int(stroke is :drained(it) and @job.is_tank_wine(it))
  proof counts_one_more(old @strokes, stroke, @job)
  proof follows_the_rule(@lining, old @strokes, stroke, @job)
  if stroke.leaving() is some(liquid) { @lining = @lining.after(liquid) }
}

// Lets a liter run out of this valve, if it's open with no hose on it.
pub fn Exercise.run_leak(edit self, valve: Valve) {
  claim if old @status is :resting | :pumping
      and is_bare_and_open(old @setup, valve)
      and within_reach(old @cellar, valve) is some(liquid) {
    is_poured(old @cellar, valve, liquid, @cellar)
      and adds_losses(old self, liquid, none, self)
      and @losses.last()?.harm == :leaked(valve)
  } else {
    identical(self, old self)
  }

  claim identical(self, Exercise { ..old self, cellar: @cellar, losses: @losses })

  if @is_over() { return }
  liquid = @cellar.leak(@setup, valve) else return
  @losses.push(blamed_loss(:leaked(valve), liquid, none, @job, @log))
}

// What has been spilled, drained, mixed or sent through an unrinsed line, going by where the liquid
// went and not by the losses that were recorded.
pub spec fn liters_harmed(job: Job, cellar: Cellar, strokes: [Stroke]) -> Int {
  cellar.floor.size
    + cellar.drain.count(liquid => job.is_tank_wine(liquid))
    + strokes.count(stroke => is_stray(stroke, job))
    + Liquid.all.sum(wine => unrinsed_liters(wine, strokes, job))
}

// Whether the pump made just one more stroke. It cuts out only if there was nothing to draw.
spec fn has_stroked(before: Exercise, after: Exercise) -> Bool {
  stroke = after.strokes.last() else return false

  // Each liter's inlet goes down the line with it.
  inlets = before.inlets + next_inlets(before)
  after.strokes == before.strokes + [stroke]
    and is_pumped(before.cellar, before.setup, stroke, after.cellar)
    and after.status == if stroke == :sucked_air { :resting } else { before.status }
    and after.inlets == inlets[Int(stroke.leaving() is not none)..]
    and adds_losses(before, stroke.leaving(), inlets.first() else none, after)
}

// Whether the floor was swept, and the line and its rinse left alone. Every loss stays just as it
// was, unless it's a spill of something other than a tank's wine.
spec fn has_swept(before: Exercise, after: Exercise) -> Bool {
  is_swept(before.cellar, after.cellar)
    and after.lining == before.lining
    and after.strokes == before.strokes
    and after.inlets == before.inlets
    and after.losses == before.losses.filter(
      loss => loss.harm is not :spilled | :leaked(_) | :overflowed(_)
        or before.job.is_tank_wine(loss.liquid)
    )
}

// The inlet of the liter that the next stroke draws, if it draws one.
spec fn next_inlets(exercise: Exercise) -> [Size?] {
  valve = exercise.setup.intake else return []
  liquid = within_reach(exercise.cellar, valve) else return []
  [inlet_of(liquid, valve.vessel, exercise.job, exercise.log, exercise.losses)]
}

// No earlier loss changes, and each new one is blamed on the step behind this liter's moving.
spec fn adds_losses(before: Exercise, moved: Liquid?, inlet: Size?, after: Exercise) -> Bool {
  count = before.losses.size
  after.losses.size >= count
    and after.losses[..count] == before.losses
    and every at in count..after.losses.size {
      loss = after.losses[at]
      moved is some(liquid) and is_behind(loss.step, loss.harm, liquid, inlet, after.job, after.log)
    }
}

pub spec fn has_same_moves(log: [Step], other: [Step]) -> Bool {
  log.size == other.size and every at, step in log { step.move == other[at].move }
}

// Whether a move can be made, and would change something.
spec fn is_possible(exercise: Exercise, move: Move) -> Bool {
  setup = exercise.setup
  match move {
    :check(vessel) => vessel != :tub
      and vessel != exercise.job.source
      and every step in exercise.log { step.move != move }
    :couple(:intake, valve) => setup.intake is none and setup.outlet != valve
    :couple(:outlet, valve) => setup.outlet is none and setup.intake != valve
    :uncouple(:intake, valve) => setup.intake == valve
    :uncouple(:outlet, valve) => setup.outlet == valve
    :open_vent(:tub) | :close_vent(:tub) => false
    :open_valve(_) | :close_valve(_) | :open_vent(_) | :close_vent(_) | :turn(_) =>
      not is_applied(move, setup, setup)
    :start_pump | :nudge => exercise.status != :pumping
    :stop_pump => exercise.status == :pumping
    :sweep => is_still(exercise) and exercise.cellar.floor.size > 0
    :finish => is_still(exercise)
  }
}

// Whether the pump is off, and no valve is pouring.
spec fn is_still(exercise: Exercise) -> Bool {
  exercise.status != :pumping and every valve: Valve {
    not is_bare_and_open(exercise.setup, valve) or within_reach(exercise.cellar, valve) is none
  }
}
