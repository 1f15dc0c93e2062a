import ./debrief { all_losses, grade }
import ./helpers { Event, after, draw_from, play, run }
import ./job { first_racking, jobs, night_shift }
import ./ledger { liters_with }

// Does as the coach says until the exercise is over, or has clearly gone on too long.
fn obey(edit exercise: Exercise) {
  for _ in 0..3000 {
    if exercise.is_over() { return }
    if advice(exercise).move is some(move) {
      expect exercise.allows(move)
      exercise.make(move)
    } else {
      exercise.run_pump()
    }
  }
}

test "the coach's way through every job loses nothing" {
  job = jobs[each(0..jobs.size)]
  var exercise = Exercise(job)
  obey(edit exercise)
  expect all_losses(exercise).is_empty() and grade(exercise) == :flawless
  expect liters_with(exercise, :racked) == job.batch()
}

test "the coach takes care for some liters before each turn of the lever that can't wait" {
  var exercise = Exercise(jobs[each(0..jobs.size)]), careful_liters = 0
  while not exercise.is_over() {
    if advice(exercise).move is some(move) {
      if move is :turn(_) and exercise.status == :pumping { expect careful_liters >= 5 }
      exercise.make(move)
    } else {
      careful_liters = if needs_care(exercise) { careful_liters + 1 } else { 0 }
      exercise.run_pump()
    }
  }
}

test "a leak comes before anything else" {
  expect advice(after(first_racking(), [:open_valve(:bottom_3)])).move == :close_valve(:bottom_3)
}

test "a lever that was left on the tank is turned before the rinse" {
  moves: List<Move> = [:check(:one), :check(:three), :couple(:intake, :water), :open_valve(:water)]
  expect advice(after(night_shift(), moves)) == Advice { stage: :rinse, move: :turn(:drain) }
}

test "a little of the old rosé in the tub doesn't keep the coach from using its water" {
  var exercise = after(first_racking(), [
    :couple(:outlet, :water), :open_valve(:water), :open_vent(:one), :turn(:tank),
  ])
  draw_from(edit exercise, :bottom_1)
  run(edit exercise, 2)
  obey(edit exercise)
  expect all_losses(exercise).map(loss => (loss.harm, loss.liquid))
    == [(:contaminated(:tub), :rose), (:contaminated(:tub), :rose)]
  expect liters_with(exercise, :racked) == 200
}

test "from any mess, the coach gets to the end, with no halt and nothing more on the floor" (
  events: List<Event>,
) {
  set_time_limit(2m)
  var exercise = Exercise(jobs[each(0..jobs.size)])
  for event in events { play(edit exercise, event) }
  if exercise.is_over() { return }
  spilled = exercise.cellar.floor.size
  obey(edit exercise)
  expect exercise.status == :finished and exercise.cellar.floor.size == spilled
}
