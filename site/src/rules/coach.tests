import ./debrief { all_losses, grade }
import ./four_jobs { first_racking, jobs, night_shift }
import ./helpers { Event, after, draw_from, follow_coach, make_all, play, primed, pump, water_left }
import ./ledger { liters_with }
import ./liquid { Liquid }
import ./samples { Seed, each_job }
import ./tank { heel }

test "the coach's way through every job loses nothing" {
  job = jobs[each(0..jobs.size)]
  var exercise = Exercise(job)
  follow_coach(edit exercise)
  expect all_losses(exercise).is_empty() and grade(exercise) == :flawless
  expect liters_with(exercise, :racked) == job.batch()
}

test "a leak comes before anything else" {
  expect next_move(after(first_racking(), [:open_valve(:bottom_3)])).move == :close_valve(:bottom_3)
}

test "whatever else happens, advice to close a valve stays until it's closed or gets a hose" (
  first: Valve,
  events: List<Event>,
) {
  var exercise = after(first_racking(), [:open_valve(first)])
  for event in events {
    expect next_move(exercise).move == :close_valve(first)
    play(edit exercise, event)
    was_seen_to =
      exercise.log.any(step => step.move is :close_valve(it) | :couple(_, it) and it == first)
    if was_seen_to or next_move(exercise).is_out_of_water { return }
  }
}

test "a lever that was left on the tank is turned before the rinse" {
  moves: List<Move> = [:check(:one), :check(:three), :couple(:intake, :water), :open_valve(:water)]
  expect next_move(after(night_shift(), moves)) == NextMove { stage: :rinse, move: :turn(:drain) }
}

test "a little of the old rosé in the tub doesn't keep the coach from using its water" {
  var exercise = after(first_racking(), [
    :couple(:outlet, :water), :open_valve(:water), :open_vent(:one), :turn(:tank),
  ])
  draw_from(edit exercise, :bottom_1)
  pump(edit exercise, 2)
  follow_coach(edit exercise)
  expect all_losses(exercise).map(loss => (loss.harm, loss.liquid))
    == [(:contaminated(:tub), :rose), (:contaminated(:tub), :rose)]
  expect liters_with(exercise, :racked) == 200
}

test "old wine that got into the source is drawn off before the coach rinses again" {
  // The old Syrah goes into Tank 2, and 20 L of Tank 1's Pinot Noir goes in beneath it.
  var exercise = after(night_shift(), [
    :uncouple(:outlet, :bottom_1), :couple(:outlet, :bottom_2), :open_valve(:bottom_2),
    :open_vent(:two), :open_vent(:one), :turn(:drain),
  ])
  draw_from(edit exercise, :racking_1)
  pump(edit exercise, 7)
  exercise.make(:turn(:tank))
  pump(edit exercise, 41)
  exercise.make(:turn(:drain))
  draw_from(edit exercise, :water)
  pump(edit exercise, 29)
  lost = exercise.losses.size
  follow_coach(edit exercise)
  expect all_losses(exercise).size == lost
}

test "the coach rinses again after sediment, whether the learner drew it or it has to" {
  var exercise = after(first_racking(), [:open_vent(:one)])
  draw_from(edit exercise, :water)
  pump(edit exercise, 30)

  // With less than all 30 L gone, the rest lies between the bottom valve and the last of the wine.
  draw_from(edit exercise, :bottom_1)
  pump(edit exercise, each(30, 10))
  follow_coach(edit exercise)
  expect grade(exercise) == :flawless
}

test "from any mess, the coach gets to the end or a dry tub, with no halt and no more spilled" (
  events: List<Event>,
  seed: Seed,
) {
  set_time_limit(2m)
  var exercise = Exercise(each_job(seed))
  for event in events { play(edit exercise, event) }
  if exercise.is_over() { return }
  spilled = exercise.cellar.floor.size
  follow_coach(edit exercise)
  expect exercise.status == :finished or (exercise.status == :resting and water_left(exercise) == 0)
  expect exercise.cellar.floor.size == spilled
}

// The wine that a mess has left in the line, or in a tank where it doesn't belong.
fn liters_astray(exercise: Exercise) -> Int {
  (job, cellar) = (exercise.job, exercise.cellar)
  cellar.line().count(liquid => job.is_tank_wine(liquid)) + Vessel.all.sum(vessel => {
    cellar.tank(vessel).liters.count(it => job.is_tank_wine(it) and not job.belongs_in(vessel, it))
  })
}

// The layers in this tank of liquids that call for another rinse.
fn layers_in(exercise: Exercise, vessel: Vessel, is_foreign: fn(Liquid) -> Bool) -> Int {
  exercise.cellar.tank(vessel).liters.chunks_by(it => it).count(layer => is_foreign(layer[0]))
}

// Whether there's water for each rinse and for the push, and room for all the wine to be moved.
fn is_well_supplied(exercise: Exercise) -> Bool {
  (job, cellar) = (exercise.job, exercise.cellar)
  to_move = cellar.tank(job.source).amount(job.wine) + liters_astray(exercise)

  // Sediment has to be drawn ahead of any wine that's below the racking valve.
  is_sediment_due = 0 < cellar.tank(job.source).amount(:sediment) < heel
  rinses = 1
    + Int(is_sediment_due)
    + layers_in(exercise, job.source, it => it.is_wine and it != job.wine)
    + layers_in(exercise, :tub, it => it != :water)
  cellar.tank(:tub).amount(:water) >= job.line_liters() * (rinses + 1)
    and job.receivers().sum(vessel => cellar.tank(vessel).room()) >= to_move
}

test "with water and room enough, the coach loses no more wine than the mess left astray" (
  events: List<Event>,
  seed: Seed,
) {
  set_time_limit(2m)
  var exercise = Exercise(each_job(seed))
  for event in events { play(edit exercise, event) }
  if exercise.is_over() or not is_well_supplied(exercise) { return }
  most = exercise.losses.size + liters_astray(exercise)
  follow_coach(edit exercise)
  expect all_losses(exercise).size <= most
}

test "the outlet isn't sent to the valve where the intake is drawing sediment for the push" {
  // Tank 2 gets 10 L of sediment, and all the wine but what's in the hoses goes down the drain.
  var exercise = primed(first_racking(), :bottom_2)
  draw_from(edit exercise, :bottom_1)
  pump(edit exercise, 28)
  make_all(edit exercise, [:turn(:tank)])
  pump(edit exercise, 10)
  make_all(edit exercise, [:turn(:drain)])
  pump(edit exercise, 164)
  make_all(edit exercise, [:close_valve(:bottom_2), :uncouple(:outlet, :bottom_2)])
  draw_from(edit exercise, :bottom_2)
  follow_coach(edit exercise)
  expect exercise.status == :finished and exercise.cellar.tank(:two).amount(:pinot) == 28
}
