// The exercise that's under way, and the clock that moves its liquid.
import ./rules/exercise { Exercise }
import ./rules/fitting { End, Valve }
import ./rules/job { first_racking }
import ./rules/move { Move }

const leak_interval = 200ms

pub table Speed | liters_a_second: Int {
  slow          | 1
  steady        | 5
  fast          | 20
}

pub var exercise = Exercise(first_racking())
pub var speed = Speed.steady

pub fn make(move: Move) { @exercise.make(move) }

pub fn toggle_pump() {
  make(if @exercise.status == :pumping { :stop_pump } else { :start_pump })
}

pub fn set_speed(chosen: Speed) { @speed = chosen }

// Moves a hose to a valve, or to its stand. It stays where it is if that valve has a hose already.
pub fn move_hose(end: End, to: Valve?) {
  if to is some(valve) and @exercise.setup.has_hose_on(valve) { return }
  if @exercise.setup.coupling(end) is some(valve) { make(:uncouple(end, valve)) }
  if to is some(valve) { make(:couple(end, valve)) }
}

task pump {
  run while @exercise.status == :pumping
  restart on @speed

  loop {
    await sleep(1s / @speed.liters_a_second)
    if is_time_passing() { @exercise.run_pump() }
  }
}

task leak {
  run while not @exercise.is_over() and not @exercise.leaks().is_empty()

  loop {
    await sleep(leak_interval)
    if is_time_passing() {
      for valve in @exercise.leaks() { @exercise.run_leak(valve) }
    }
  }
}

// Nobody should lose wine while they can't see the cellar.
fn is_time_passing() -> Bool { Window.is_visible() }
