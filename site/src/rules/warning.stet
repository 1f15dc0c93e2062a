// Plays ahead of the pump, to warn of a stop that mustn't be late.
import ./coach { next_move }
import ./exercise { Exercise }
import ./forecast { needs_rinse, stays_rinsed }

// The liters that are warned of before an urgent stop, and those that a late stop may still draw.
const warning_liters = 5
const late_liters = 5

// Whether the coach will say to stop within the warning's liters, and a late stop would draw the
// job's wine into an unrinsed line. The glass can't show that coming, so the coach plays it out.
pub fn is_urgent_stop_near(exercise: Exercise) -> Bool {
  if exercise.status != :pumping or not may_draw_unrinsed_soon(exercise) { return false }
  var later = copy exercise, liters = 0
  while later.status == :pumping {
    match next_move(later).move {
      some(:stop_pump) => return draws_unrinsed_if_late(later)
      some(move) => later.make(move)
      none if liters == warning_liters => return false
      none => {
        later.run_pump()
        liters += 1
      }
    }
  }

  false
}

// A quick look, which usually spares playing ahead. What's in a tank tells what it will give,
// unless the outlet feeds that same tank.
fn may_draw_unrinsed_soon(exercise: Exercise) -> Bool {
  valve = exercise.setup.intake else return false
  supply = exercise.cellar.tank(valve.vessel).all_at(valve.tap)
  exercise.setup.outlet?.vessel == valve.vessel
    or not stays_rinsed(supply[..min(warning_liters + late_liters, supply.size)], exercise)
}

fn draws_unrinsed_if_late(take exercise: Exercise) -> Bool {
  var late = exercise
  for _ in 0..late_liters {
    if late.cellar.next_drawn(late.setup) == late.job.wine and needs_rinse(late) { return true }
    late.run_pump()
  }

  false
}
