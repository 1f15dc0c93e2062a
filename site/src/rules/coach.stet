// Works out the next right move from how things stand, however the learner got there.
// advice.stet makes the page's advice of it.
import ./blame { last_uncovering }
import ./cellar { is_bare_and_open }
import ./exercise { Exercise }
import ./fitting { End, Lever, Valve, Vessel, valve_of }
import ./forecast { draining, has_water, needs_rinse, needs_water }
import ./glass { next_out }
import ./move { Move }
import ./rinse { is_rinsed_for }

pub table Stage | label: Str {
  check         | "Check"
  couple        | "Couple"
  rinse         | "Rinse"
  rack          | "Rack"
  push          | "Push"
  close         | "Close up"
}

// There's no move while the right thing is to let the pump run, or to go back.
pub data NextMove { stage: Stage, move: Move?, is_out_of_water: Bool = false }

// How the cellar should be set for the next liter.
data Plan { intake: Valve, outlet: Valve, lever: Lever }

pub fn next_move(exercise: Exercise) -> NextMove {
  spec job = exercise.job
  spec is_to_pump = result.move is some(:start_pump | :nudge)
    or (result.move is none and exercise.status == :pumping)

  // The job's wine is drawn from a tank only if the line will be rinsed by the time it comes out.
  claim if is_to_pump
      and exercise.setup.intake != :water
      and exercise.cellar.next_drawn(exercise.setup) == job.wine {
    is_rinsed_for(job.wine, exercise.strokes + draining(exercise.cellar.line()), job)
  }

  // The pump is never started, or left to run, while a valve is open with no hose on it.
  spec has_bare_valve = any valve: Valve { is_bare_and_open(exercise.setup, valve) }
  claim not (is_to_pump and has_bare_valve)

  // Such a valve is closed before anything else, pouring or not, unless the water has run out.
  claim if has_bare_valve and not result.is_out_of_water {
    result.move is some(:close_valve(valve)) and is_bare_and_open(exercise.setup, valve)
  }

  // The move that's advised can be made.
  claim if result.move is some(move) and not exercise.is_over() and not job.receivers().has(:tub) {
    exercise.allows(move)
  }

  claim result.move != :sweep

  // It's left in the hoses only if no tank has room for it.
  claim if result.move == :finish and job.source != :tub and exercise.cellar.line().has(job.wine) {
    every vessel in job.receivers() { exercise.cellar.tank(vessel).room() == 0 }
  }

  // The learner is sent back only from a dry tub, and is told nothing else but what can't wait.
  claim if result.is_out_of_water {
    not exercise.cellar.tank(:tub).liters.has(:water) and match result.move {
      some(:close_valve(valve)) => exercise.leaks().has(valve)
      some(move) => move == :stop_pump and exercise.status == :pumping
      none => exercise.status != :pumping and exercise.leaks().is_empty()
    }
  }

  stage = stage_of(exercise)
  is_out_of_water = not has_water(exercise) and needs_water(exercise)
  NextMove { stage, move: move_in(exercise, stage, is_out_of_water), is_out_of_water }
}

fn stage_of(exercise: Exercise) -> Stage {
  if wine_valve(exercise) is none {
    return if exercise.cellar.line().has(exercise.job.wine) { :push } else { :close }
  }

  if unchecked(exercise) is not none { return :check }
  if not needs_rinse(exercise) or is_stray_next(exercise) { return :rack }
  if exercise.setup.intake == :water and is_aimed(exercise) { :rinse } else { :couple }
}

fn move_in(exercise: Exercise, stage: Stage, is_out_of_water: Bool) -> Move? {
  if is_out_of_water {
    if exercise.leaks().first() is some(valve) { return :close_valve(valve) }
    return if exercise.status == :pumping { :stop_pump } else { none }
  }

  if bare_valve(exercise) is some(valve) { return :close_valve(valve) }
  if stage == :check {
    return when_stopped(exercise, :check(try unchecked(exercise)))
  }

  if stage == :close and exercise.setup.lever == :tank { return :turn(:drain) }
  wanted = plan(exercise, stage) else return when_stopped(exercise, closing_move(exercise))
  if preparation(exercise, wanted, stage) is some(move) { return when_stopped(exercise, move) }
  if exercise.setup.lever != wanted.lever { return :turn(wanted.lever) }
  if exercise.status == :pumping { none } else { :start_pump }
}

// The valve that's been open with no hose for longest. Neither what pours nor opening another valve
// changes which that is, so the advice to close it stays put.
fn bare_valve(exercise: Exercise) -> Valve? {
  setup = exercise.setup
  bare = Valve.all.filter(valve => setup.is_open(valve) and not setup.has_hose_on(valve))
  bare.min_by(valve => last_uncovering(valve, exercise.log) else panic("a step opened it"))
}

fn when_stopped(exercise: Exercise, move: Move) -> Move {
  if exercise.status == :pumping { :stop_pump } else { move }
}

// There's no plan once the wine is moved, or if there's no room left for it.
fn plan(exercise: Exercise, stage: Stage) -> Plan? {
  if stage == :close { return none }
  intake = try intake_for(exercise, stage)
  is_wine_due = next_out(exercise.cellar) == exercise.job.wine
  outlet = try outlet_for(exercise, intake)
  Plan { intake, outlet, lever: if is_wine_due { :tank } else { :drain } }
}

fn intake_for(exercise: Exercise, stage: Stage) -> Valve? {
  if stage == :rack { return wine_valve(exercise) }
  if stage != :push { return :water }

  // Sediment pushes the last of the wine as well as water does.
  if exercise.cellar.next_drawn(exercise.setup) == :sediment { return exercise.setup.intake }
  if has_water(exercise) { :water } else { valve_of(exercise.job.source, :racking) }
}

fn outlet_for(exercise: Exercise, intake: Valve) -> Valve? {
  if is_aimed(exercise) { return exercise.setup.outlet }
  roomiest = try exercise.job.receivers().max_by(vessel => exercise.cellar.tank(vessel).room())
  if exercise.cellar.tank(roomiest).room() == 0 { return none }

  // The intake may be at the bottom of that tank, drawing stray sediment for the push.
  is_bottom_taken = intake != :water and intake == valve_of(roomiest, :bottom)
  valve_of(roomiest, if is_bottom_taken { :racking } else { :bottom })
}

// Whether the outlet is on a tank that may take the wine and has room, for all of it if any has.
fn is_aimed(exercise: Exercise) -> Bool {
  (job, cellar) = (exercise.job, exercise.cellar)
  valve = exercise.setup.outlet else return false
  to_move = cellar.tank(job.source).amount(job.wine) + cellar.line().count(it => it == job.wine)
  room = cellar.tank(valve.vessel).room()
  fits_elsewhere = job.receivers().any(vessel => cellar.tank(vessel).room() >= to_move)
  has_begun = cellar.tank(valve.vessel).liters.size > job.cellar.tank(valve.vessel).liters.size
  job.receivers().has(valve.vessel)
    and room > 0
    and (room >= to_move or has_begun or not fits_elsewhere)
}

// The next thing to do by hand before the pump can run to this plan.
fn preparation(exercise: Exercise, wanted: Plan, stage: Stage) -> Move? {
  setup = exercise.setup
  if setup.outlet == wanted.intake { return recoupling(exercise, :outlet, none) }
  if setup.intake != wanted.intake { return recoupling(exercise, :intake, wanted.intake) }
  if setup.outlet != wanted.outlet { return recoupling(exercise, :outlet, wanted.outlet) }

  // The receiving tank stays shut during the rinse, as a guard against a slip of the lever.
  is_rinsing = stage == :rinse and wanted.lever == :drain
  valves: List<Valve> = if is_rinsing { [wanted.intake] } else { [wanted.intake, wanted.outlet] }
  if valves.first_where(valve => not setup.is_vented(valve.vessel)) is some(valve) {
    return :open_vent(valve.vessel)
  }

  :open_valve(try valves.first_where(valve => not setup.is_open(valve)))
}

// Closes the valve that a hose is on, takes the hose off, and couples it again, a move at a time.
fn recoupling(exercise: Exercise, end: End, to: Valve?) -> Move? {
  current = exercise.setup.coupling(end) else return :couple(end, try to)
  if exercise.setup.is_open(current) { :close_valve(current) } else { :uncouple(end, current) }
}

fn closing_move(exercise: Exercise) -> Move {
  setup = exercise.setup
  if Valve.all.first_where(valve => setup.is_open(valve)) is some(valve) {
    return :close_valve(valve)
  }

  if Vessel.all.first_where(vessel => exercise.allows(:close_vent(vessel))) is some(vessel) {
    return :close_vent(vessel)
  }

  :finish
}

// The valve that still gives wine from the tank that's being racked.
fn wine_valve(exercise: Exercise) -> Valve? {
  job = exercise.job
  tank = exercise.cellar.tank(job.source)
  if tank.amount(job.wine) == 0 { return none }
  valve_of(job.source, if tank.next_at(:racking) is none { :bottom } else { :racking })
}

// Whether something lies ahead of the wine in its tank. A rinse is wasted until that's drawn off.
fn is_stray_next(exercise: Exercise) -> Bool {
  valve = wine_valve(exercise) else return false
  exercise.cellar.tank(valve.vessel).next_at(valve.tap) != exercise.job.wine
}

fn unchecked(exercise: Exercise) -> Vessel? {
  Vessel.all.first_where(vessel => not exercise.has_checked(vessel))
}
