import ./coach { NextMove, next_move }
import ./debrief { all_losses, findings }
import ./exercise { Exercise }
import ./fitting { Valve, valve_of }
import ./job { Job }
import ./liquid { Liquid }
import ./loss { Harm }
import ./move { Move }

// Makes each move, and fails the test if one is refused.
pub fn make_all(edit exercise: Exercise, moves: [Move]) {
  for move in moves {
    expect exercise.allows(move)
    exercise.make(move)
  }
}

pub fn after(job: Job, moves: [Move]) -> Exercise {
  var exercise = Exercise(job)
  make_all(edit exercise, moves)
  exercise
}

// Lets the time for this many liters pass. They move only if the pump is running.
pub fn let_flow(edit exercise: Exercise, liters: Int) {
  for _ in 0..liters { exercise.run_pump() }
}

// Starts the pump, and stops it after this many liters.
pub fn pump(edit exercise: Exercise, liters: Int) {
  make_all(edit exercise, [:start_pump])
  let_flow(edit exercise, liters)
  exercise.make(:stop_pump)
}

// Closes the valve that the intake hose is on, moves the hose, and opens its new valve.
pub fn draw_from(edit exercise: Exercise, valve: Valve) {
  if exercise.setup.intake is some(current) {
    make_all(edit exercise, [:close_valve(current), :uncouple(:intake, current)])
  }

  make_all(edit exercise, [:couple(:intake, valve), :open_valve(valve)])
}

// Opens a valve with no hose on it, and closes it after this many liters.
pub fn spill(edit exercise: Exercise, valve: Valve, liters: Int) {
  make_all(edit exercise, [:open_valve(valve)])
  for _ in 0..liters { exercise.run_leak(valve) }
  make_all(edit exercise, [:close_valve(valve)])
}

// Anything that can happen in an exercise, for tests to generate.
pub type Event =
  | move(Move)
  | pump(u8)
  | leak(Valve)
  | hook_up(Valve, Valve)
  | slip(Valve)
  | clean_up

pub fn play(edit exercise: Exercise, event: Event) {
  match event {
    :move(move) => exercise.make(move)
    :pump(liters) => let_flow(edit exercise, liters)
    :leak(valve) => exercise.run_leak(valve)
    :hook_up(from, to) => hook_up(edit exercise, from, to)
    :slip(valve) => {
      exercise.make(:open_valve(valve))
      for _ in 0..3 { exercise.run_leak(valve) }
    }
    :clean_up => {
      stop_all(edit exercise)
      exercise.make(:sweep)
    }
  }
}

// Stops the pump, and closes each valve that's pouring.
pub fn stop_all(edit exercise: Exercise) {
  exercise.make(:stop_pump)
  for valve in exercise.leaks() { exercise.make(:close_valve(valve)) }
}

// Single moves seldom get any liquid flowing by chance, so this makes all that it takes.
fn hook_up(edit exercise: Exercise, from: Valve, to: Valve) {
  connect(edit exercise, from, to)
  exercise.make(:start_pump)
  let_flow(edit exercise, 40)
  exercise.make(:turn(:tank))
  let_flow(edit exercise, 40)
}

// Stops the pump, moves both hoses, and opens their valves and vents.
pub fn connect(edit exercise: Exercise, from: Valve, to: Valve) {
  exercise.make(:stop_pump)
  if exercise.setup.intake is some(valve) { exercise.make(:uncouple(:intake, valve)) }
  if exercise.setup.outlet is some(valve) { exercise.make(:uncouple(:outlet, valve)) }
  exercise.make(:couple(:intake, from))
  exercise.make(:couple(:outlet, to))
  for valve in [from, to] {
    exercise.make(:open_valve(valve))
    exercise.make(:open_vent(valve.vessel))
  }
}

// Couples the outlet to this valve and opens it, with the vents of its tank and the one to rack.
pub fn open_way_to(edit exercise: Exercise, outlet: Valve) {
  make_all(edit exercise, [
    :couple(:outlet, outlet),
    :open_valve(outlet),
    :open_vent(outlet.vessel),
    :open_vent(exercise.job.source),
  ])
}

// Racking by hand is `rinse`, `draw_off` and `push`, here and in page_helpers.tests.

// Rinses with these liters, and opens the way from the wine's racking valve to this one.
pub fn rinse(edit exercise: Exercise, outlet: Valve, liters: Int) {
  open_way_to(edit exercise, outlet)
  draw_from(edit exercise, :water)
  pump(edit exercise, liters)
  draw_from(edit exercise, valve_of(exercise.job.source, :racking) else panic("no valve"))
}

// Draws these liters, and turns the lever to the tank this many liters after the first is next out.
pub fn draw_off(edit exercise: Exercise, liters: Int, late: Int = 0) {
  to_drain = exercise.job.line_liters() + late
  pump(edit exercise, to_drain)
  make_all(edit exercise, [:turn(:tank)])
  pump(edit exercise, liters - to_drain)
}

// Pushes what's in the hoses out with water, and stops this many liters late.
pub fn push(edit exercise: Exercise, late: Int = 0) {
  draw_from(edit exercise, :water)
  pump(edit exercise, exercise.job.line_liters() + late)
}

// Racks the whole batch into this valve, and finishes.
pub fn rack(edit exercise: Exercise, outlet: Valve, rinse_liters: Int = 28, late_to_tank: Int = 0) {
  rinse(edit exercise, outlet, rinse_liters)
  draw_off(edit exercise, exercise.job.batch(), late: late_to_tank)
  push(edit exercise)
  make_all(edit exercise, [:finish])
}

// A job with its line rinsed, its wine at the sight glass, and this valve open to receive it.
pub fn primed(job: Job, outlet: Valve) -> Exercise {
  var exercise = Exercise(job)
  rinse(edit exercise, outlet, job.line_liters())
  pump(edit exercise, job.line_liters())
  exercise
}

// Does the next thing that the coach says, which has to be possible. If that's to wait, the time
// for a liter passes, in which any open valve with no hose can pour.
pub fn heed(edit exercise: Exercise) {
  if next_move(exercise).move is some(move) { return make_all(edit exercise, [move]) }
  exercise.run_pump()
  for valve in exercise.leaks() { exercise.run_leak(valve) }
}

// Heeds the coach until the exercise is over, or until it says to go back. It may say so only once
// the tub is dry, and then at once, with not a liter more pumped. `watch` sees each turn first.
pub fn follow_coach(edit exercise: Exercise, watch: fn(Exercise, NextMove) = look_away) {
  var has_gone_on_dry = false
  for _ in 0..3000 {
    if exercise.is_over() { return }
    given = next_move(exercise)
    watch(exercise, given)
    is_dry = water_left(exercise) == 0
    if given.move is none and exercise.status != :pumping {
      expect is_dry and not has_gone_on_dry
      return
    }

    is_making_safe = given.move == :stop_pump or not exercise.leaks().is_empty()
    if is_dry and not is_making_safe { has_gone_on_dry = true }
    heed(edit exercise)
  }

  panic("the coach goes round in circles")
}

pub fn look_away(_exercise: Exercise, _given: NextMove) {}

pub fn water_left(exercise: Exercise) -> Int { exercise.cellar.tank(:tub).amount(:water) }

// Each finding's liters, harm and liquid, and the move that's blamed.
pub fn blamed_moves(exercise: Exercise) -> List<(Int, Harm, Liquid, Move)> {
  findings(all_losses(exercise))
    .map(it => (it.liters, it.loss.harm, it.loss.liquid, exercise.log[it.loss.step].move))
}

// Each finding's liters, harm and liquid, and the step that's blamed, as the debrief numbers it.
pub fn blamed_steps(exercise: Exercise) -> List<(Int, Harm, Liquid, Int)> {
  findings(all_losses(exercise))
    .map(it => (it.liters, it.loss.harm, it.loss.liquid, it.loss.step + 1))
}
