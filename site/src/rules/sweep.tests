// Sweeping the floor, and what it does and doesn't forgive.
import ./advice { advice_for }
import ./coach { next_move }
import ./debrief { all_losses, grade }
import ./exercise { Exercise }
import ./fitting { Valve, Vessel }
import ./four_jobs { first_racking, tight_fit }
import ./helpers {
  Event, after, blamed_steps, draw_from, draw_off, make_all, play, primed, pump, push, rack, rinse,
  spill, stop_all,
}
import ./ledger { Place, account_of, liters_with }
import ./liquid { Liquid }
import ./loss { Harm }
import ./move { Move }
import ./own_job { JobSheet, job_of }
import ./samples { Seed, each_job, fridays_syrah }

fn spilled(valve: Valve, liters: Int) -> Exercise {
  var exercise = Exercise(first_racking())
  spill(edit exercise, valve, liters)
  exercise
}

fn sweep(edit exercise: Exercise) { make_all(edit exercise, [:sweep]) }

fn ends_as(exercise: Exercise, liquid: Liquid) -> List<(Place, Int)> {
  account_of(exercise, liquid).map(row => (row.place, row.after))
}

test "swept water goes down the drain, and is forgiven" {
  var exercise = spilled(:water, 10)
  sweep(edit exercise)
  rack(edit exercise, :bottom_2)
  expect grade(exercise).stars == 3 and blamed_steps(exercise).is_empty()
  expect ends_as(exercise, :water) == [(:tank(:tub), 174), (:hoses, 28), (:drain, 38)]
}

test "water that's left on the floor still counts" {
  var exercise = spilled(:water, 10)
  rack(edit exercise, :bottom_2)
  expect grade(exercise).stars == 1 and blamed_steps(exercise) == [(10, :leaked(:water), :water, 1)]
}

test "a later spill counts until it's swept too" {
  var left = spilled(:water, 10)
  sweep(edit left)
  spill(edit left, :water, 4)
  rinse(edit left, :bottom_2, 28)
  draw_off(edit left, 200)
  push(edit left)
  var swept = copy left
  make_all(edit left, [:finish])
  expect grade(left).stars == 2 and blamed_steps(left) == [(4, :leaked(:water), :water, 4)]
  expect ends_as(left, :water)[2..] == [(:drain, 38), (:floor, 4)]
  make_all(edit swept, [:sweep, :finish])
  expect grade(swept).stars == 3 and ends_as(swept, :water)[2..] == [(:drain, 42)]
}

test "the last job's wine is forgiven off a loose hose, and the rinse behind it still counts" {
  var exercise = after(first_racking(), [:turn(:tank)])
  draw_from(edit exercise, :water)
  pump(edit exercise, 30)
  expect blamed_steps(exercise) == [(28, :spilled, :rose, 4), (2, :spilled, :water, 4)]
  make_all(edit exercise, [:sweep, :turn(:drain)])
  rack(edit exercise, :bottom_2, rinse_liters: 0)
  expect grade(exercise).stars == 3
  expect ends_as(exercise, :rose) == [(:hoses, 0), (:drain, 28)]
  expect ends_as(exercise, :water).last() == (:drain, 30)
}

test "water in the wine isn't forgiven, by a sweep before it or after" {
  var exercise = spilled(:water, 10)
  sweeps_last = each(false, true)
  if not sweeps_last { sweep(edit exercise) }
  rinse(edit exercise, :bottom_2, 28)
  draw_off(edit exercise, 200)
  push(edit exercise, late: 3)
  if sweeps_last { sweep(edit exercise) }
  make_all(edit exercise, [:finish])
  expect grade(exercise).stars == 2
  expect blamed_steps(exercise)
    == [(3, :contaminated(:two), :water, if sweeps_last { 24 } else { 25 })]
}

test "water that overflows is forgiven, and what went into the tub to push it out isn't" {
  var exercise = after(job_of(JobSheet { ..fridays_syrah(), water: 250 }), [
    :couple(:outlet, :water), :open_valve(:water), :open_vent(:one), :turn(:tank),
  ])
  draw_from(edit exercise, :bottom_1)
  pump(edit exercise, 5)
  expect blamed_steps(exercise)
    == [(5, :contaminated(:tub), :rose, 7), (5, :overflowed(:tub), :water, 7)]
  sweep(edit exercise)
  expect blamed_steps(exercise) == [(5, :contaminated(:tub), :rose, 7)]
}

test "a tank's wine is still lost once it's swept, whether or not it's the job's" {
  (valve, wine, racked) =
    each((Valve.racking_1, Liquid.pinot, 190), (Valve.racking_3, Liquid.chardonnay, 200))
  var exercise = spilled(valve, 10)
  spill(edit exercise, :water, 35)
  sweep(edit exercise)
  rack(edit exercise, :bottom_2)
  expect grade(exercise).stars == 1 and blamed_steps(exercise) == [(10, :leaked(valve), wine, 1)]
  expect ends_as(exercise, wine).last() == (:drain, 10)
  expect liters_with(exercise, :racked) == racked
}

test "pouring out the whole batch and sweeping it away earns nothing" {
  var exercise = spilled(:racking_1, 200)
  make_all(edit exercise, [:sweep, :finish])
  expect grade(exercise) == :failed and liters_with(exercise, :drained) == 200
}

test "wine that overflows before and after a sweep is one finding" {
  var exercise = primed(tight_fit(), :bottom_1)
  make_all(edit exercise, [:turn(:tank)])
  pump(edit exercise, 175)
  sweep(edit exercise)
  pump(edit exercise, 2)
  expect blamed_steps(exercise) == [(7, :overflowed(:one), :chardonnay, 1)]
}

test "an open valve with nothing to pour doesn't hold up a sweep" {
  var exercise = spilled(:water, 1)
  make_all(edit exercise, [:open_valve(:bottom_2), :sweep])
  expect not exercise.allows(:sweep)
}

// Each loss with the move that's blamed for it, since a sweep renumbers the steps.
fn each_loss(exercise: Exercise) -> List<(Harm, Liquid, Move)> {
  all_losses(exercise).map(loss => (loss.harm, loss.liquid, exercise.log[loss.step].move))
}

test "beside a twin that never sweeps, only the floor, the drain and forgiven spills differ" (
  events: List<Event>,
  seed: Seed,
) {
  set_time_limit(2m)
  job = each_job(seed)
  var tidy = Exercise(job), twin = Exercise(job)

  // The twin's losses from before the last sweep, and the liters on its floor by then.
  var early = 0, swept = 0
  for event in events {
    play(edit tidy, event)
    if event is :clean_up { stop_all(edit twin) }
    if event is not :clean_up | :move(:sweep) {
      play(edit twin, event)
    } else if twin.status == :resting and twin.leaks().is_empty() {
      (early, swept) = (twin.losses.size, twin.cellar.floor.size)
    }

    expect next_move(tidy) == next_move(twin) and advice_for(tidy) == advice_for(twin)
  }

  expect Vessel.all.all(vessel => tidy.cellar.tank(vessel) == twin.cellar.tank(vessel))
  expect tidy.cellar.line() == twin.cellar.line() and tidy.lining == twin.lining
  expect tidy.cellar.floor == twin.cellar.floor[swept..]
  expect tidy.unswept().map(loss => loss.liquid) == tidy.cellar.floor
  expect tidy.cellar.drain.size == twin.cellar.drain.size + swept
  kept = each_loss(twin)[..early].filter(((harm, liquid, _)) => {
    is_in_a_tank = Vessel.all.any(vessel => job.cellar.tank(vessel).amount(liquid) > 0)
    not harm.is_on_floor() or (liquid.is_wine and is_in_a_tank)
  })

  expect each_loss(tidy) == kept + each_loss(twin)[early..]
}
