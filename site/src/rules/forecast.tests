// What the coach does as the water runs short.
import ./advice { advice_for }
import ./coach { next_move }
import ./debrief { all_losses }
import ./fitting { End }
import ./four_jobs { deep_sediment, first_racking, jobs }
import ./helpers { Event, draw_from, follow_coach, heed, make_all, play, primed, pump, water_left }
import ./ledger { liters_with }
import ./own_job { JobSheet, job_of }
import ./samples { Seed, each_job, grown }

// Stops the pump, and lets the tub run out on the floor until it has only this much water.
fn waste_water(edit exercise: Exercise, keep: Int) {
  exercise.make(:stop_pump)
  for end in End.all { exercise.make(:uncouple(end, :water)) }
  exercise.make(:open_valve(:water))
  while water_left(exercise) > keep { exercise.run_leak(:water) }
  exercise.make(:close_valve(:water))
}

type Steps = Int where 0 <= it <= 400
type Puddle = Int where 0 <= it <= 90

test "wherever the water runs short, the job is done right if it can be, and else not finished" (
  steps: Steps,
  seed: Seed,
) {
  set_time_limit(2m)

  // In the four jobs a rinse is 28 L, and so is the push, less any sediment that's above the
  // racking valve. An own job needs what the form asks for.
  own = (job_of(JobSheet { ..grown(seed), water: 240 }), grown(seed).water)
  (job, needed) = each((jobs[0], 56), (jobs[1], 56), (jobs[2], 28), (jobs[3], 48), own)
  var exercise = Exercise(job)
  for _ in 0..steps {
    if next_move(exercise).move != :finish { heed(edit exercise) }
  }

  still_needed = needed - (240 - water_left(exercise))
  keep = each(0, max(still_needed - 1, 0), still_needed)
  waste_water(edit exercise, keep)
  follow_coach(edit exercise)
  expect (exercise.status == :finished) == (keep >= still_needed)
  expect all_losses(exercise).all(loss => loss.harm == :leaked(:water))
}

test "from any mess with little water, the coach racks none unrinsed and leaves none in the hoses" (
  events: List<Event>,
  keep: Puddle,
  seed: Seed,
) {
  set_time_limit(2m)
  job = each_job(seed)
  var exercise = Exercise(job)
  for event in events { play(edit exercise, event) }
  if exercise.is_over() { return }
  waste_water(edit exercise, keep)

  // No water can get ahead of wine that's in the line already, or that comes with the water.
  past_saving =
    exercise.cellar.line().count(it => it == job.wine) + exercise.cellar.tank(:tub).amount(job.wine)
  before = exercise.losses.size
  follow_coach(edit exercise)
  expect exercise.losses[before..].count(loss => loss.harm == :unrinsed) <= past_saving
  has_room = job.receivers().any(vessel => exercise.cellar.tank(vessel).room() > 0)
  if exercise.status == :finished and has_room { expect not exercise.cellar.line().has(job.wine) }
}

test "with the tub dry, the coach takes the intake back to sediment that can do the pushing" {
  var exercise = primed(deep_sediment(), :bottom_1)
  make_all(edit exercise, [:turn(:tank)])
  pump(edit exercise, 192)
  draw_from(edit exercise, :water)
  waste_water(edit exercise, each(0, 5))
  follow_coach(edit exercise)
  expect liters_with(exercise, :racked) == 220 and exercise.status == :finished
}

test "sediment from a bottom valve can do the pushing, if the learner has the intake there" {
  var exercise = primed(first_racking(), :bottom_2)
  make_all(edit exercise, [:turn(:tank)])
  pump(edit exercise, 172)
  waste_water(edit exercise, 0)
  expect advice_for(exercise).is_to_go_back()
  draw_from(edit exercise, :bottom_1)
  follow_coach(edit exercise)
  expect liters_with(exercise, :racked) == 200 and exercise.status == :finished
}

test "a liter of sediment in the line calls for water, though there's sediment to push with" {
  var exercise = primed(deep_sediment(), :bottom_1)
  waste_water(edit exercise, 0)
  expect not next_move(exercise).is_out_of_water
  draw_from(edit exercise, :bottom_3)
  pump(edit exercise, 1)
  expect advice_for(exercise).is_to_go_back()
}

test "34 L of sediment lie above the racking valve, so the push can spare 6" {
  var exercise = primed(deep_sediment(), :bottom_1)
  waste_water(edit exercise, 0)
  for liters in 1..=7 {
    make_all(edit exercise, [:open_valve(:bottom_3)])
    exercise.run_leak(:bottom_3)
    make_all(edit exercise, [:close_valve(:bottom_3)])
    expect next_move(exercise).is_out_of_water == (liters == 7)
  }
}
