// The exercise that's under way, and the clock that moves its liquid.
import ./rules/exercise { Exercise }
import ./rules/fitting { End, Valve }
import ./rules/job { first_racking }
import ./rules/move { Move }

const leak_interval = 200ms

pub var exercise = Exercise(first_racking())

pub fn make(move: Move) { @exercise.make(move) }

// Moves a hose to a valve, or to its stand. It stays where it is if that valve has a hose already.
pub fn move_hose(end: End, to: Valve?) {
  if to is some(valve) and @exercise.setup.has_hose_on(valve) { return }
  if @exercise.setup.coupling(end) is some(valve) { make(:uncouple(end, valve)) }
  if to is some(valve) { make(:couple(end, valve)) }
}

task leak {
  run while not @exercise.is_over() and not @exercise.leaks().is_empty()

  loop {
    await sleep(leak_interval)
    if is_time_passing() {
      for valve in @exercise.leaks() { @exercise.run_leak(valve) }
    }
  }
}

// Nobody should lose wine while they can't see the cellar.
fn is_time_passing() -> Bool { Window.is_visible() }
