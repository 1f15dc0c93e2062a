import ./four_jobs { first_racking, jobs, tight_fit }
import ./helpers { Event, after, draw_from, make_all, play, primed, pump }

test "the account lists each place that a liquid was or is" {
  var exercise = primed(first_racking(), :bottom_2)
  pump(edit exercise, 3)
  make_all(edit exercise, [:turn(:tank)])
  pump(edit exercise, 50)
  expect account_of(exercise, :pinot).map(it => (it.place, it.before, it.after))
    == [(:tank(:one), 200, 119), (:tank(:two), 0, 50), (:hoses, 0, 28), (:drain, 0, 3)]
  expect account_of(exercise, :syrah).is_empty()
  expect Fate.all.map(fate => liters_with(exercise, fate)) == [50, 119, 28, 0, 3, 0]
}

test "wine that was already in the receiving tank isn't counted as racked" {
  var exercise = primed(tight_fit(), :bottom_1)
  make_all(edit exercise, [:turn(:tank)])
  pump(edit exercise, 175)
  expect Fate.all.map(fate => liters_with(exercise, fate)) == [170, 37, 28, 0, 0, 5]
}

test "wine that's only moved between the receiving tanks isn't counted as racked" {
  var exercise = primed(tight_fit(), :bottom_3)
  make_all(edit exercise, [:turn(:tank), :open_vent(:one)])
  draw_from(edit exercise, :racking_1)
  pump(edit exercise, 100)
  expect Fate.all.map(fate => liters_with(exercise, fate)) == [0, 212, 28, 0, 0, 0]
}

test "wine that's drawn out of a receiving tank and lost is counted on top of the batch" {
  var exercise = after(tight_fit(), [:open_vent(:one)])
  draw_from(edit exercise, :racking_1)
  pump(edit exercise, 80)
  expect Fate.all.map(fate => liters_with(exercise, fate)) == [0, 240, 28, 0, 52, 0]
  expect liters_taken(exercise) == 80
}

test "whatever happens, the fates add up to the wine that was there to move" (events: List<Event>) {
  (job, batch) = each((jobs[0], 200), (jobs[1], 240), (jobs[2], 220), (jobs[3], 300))
  var exercise = Exercise(job)
  for event in events { play(edit exercise, event) }
  expect Fate.all.sum(fate => liters_with(exercise, fate)) == batch + liters_taken(exercise)
  if job.id is "first-racking" | "deep-sediment" { expect liters_taken(exercise) == 0 }
}
