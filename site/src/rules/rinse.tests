import ./cellar { Cellar }
import ./debrief { grade }
import ./exercise { Exercise }
import ./fitting { Valve }
import ./four_jobs { first_racking, tight_fit }
import ./helpers {
  blamed_moves, draw_from, draw_off, make_all, open_way_to, pump, push, rack, rinse,
}
import ./hose { Hose }
import ./job { Job }
import ./liquid { volume }

test "28 L of water are a rinse, even with a stop among them" {
  first_run = each(28, 14)
  var exercise = Exercise(first_racking())
  open_way_to(edit exercise, :bottom_2)
  draw_from(edit exercise, :water)
  pump(edit exercise, first_run)
  pump(edit exercise, 28 - first_run)
  draw_from(edit exercise, :racking_1)
  draw_off(edit exercise, 200)
  push(edit exercise)
  make_all(edit exercise, [:finish])
  expect blamed_moves(exercise).is_empty() and grade(exercise).stars == 3
}

test "less than 28 L of water is no rinse" {
  var exercise = Exercise(first_racking())
  rack(edit exercise, :bottom_2, rinse_liters: each(27, 1))
  expect blamed_moves(exercise) == [(200, :unrinsed, :pinot, :couple(:intake, :racking_1))]
  expect grade(exercise).stars == 0
}

test "a rinse is as long as the job's own two hoses" {
  (intake, outlet, line) = each((6, 6, 12), (15, 25, 40), (40, 40, 80))
  usual = first_racking().cellar
  cellar = Cellar(
    [usual.tank(:tub), usual.tank(:one), usual.tank(:two), usual.tank(:three)],
    Hose.full_of(volume([(:rose, intake)])),
    Hose.full_of(volume([(:rose, outlet)])),
  )
  (liters, stars) = each((line, 3), (line - 1, 0))
  var exercise = Exercise(Job { ..first_racking(), cellar })
  rack(edit exercise, :bottom_2, rinse_liters: liters)
  expect grade(exercise).stars == stars
}

test "water on both sides of the last job's wine isn't in a row" {
  var exercise = Exercise(tight_fit())
  rack(edit exercise, :bottom_3, rinse_liters: 9)
  expect blamed_moves(exercise) == [(240, :unrinsed, :chardonnay, :couple(:intake, :racking_2))]
}

// The first job, with all its sediment drawn into the line behind this much water.
fn with_sediment_behind(water: Int) -> Exercise {
  var exercise = Exercise(first_racking())
  rinse(edit exercise, :bottom_2, water)
  draw_from(edit exercise, :bottom_1)
  pump(edit exercise, 30)
  exercise
}

test "sediment ahead of the wine undoes any rinse" {
  var exercise = with_sediment_behind(each(30, 1))
  draw_off(edit exercise, 200)
  push(edit exercise)
  make_all(edit exercise, [:finish])
  expect blamed_moves(exercise) == [(200, :unrinsed, :pinot, :couple(:intake, :bottom_1))]
}

test "another rinse after the sediment loses nothing" {
  var exercise = with_sediment_behind(30)
  draw_from(edit exercise, :water)
  pump(edit exercise, 28)
  draw_from(edit exercise, :bottom_1)
  draw_off(edit exercise, 200)
  push(edit exercise)
  make_all(edit exercise, [:finish])
  expect blamed_moves(exercise).is_empty() and grade(exercise).stars == 3
}

test "turning the lever doesn't break the row" {
  var exercise = Exercise(first_racking())
  rinse(edit exercise, :bottom_2, 28)
  pump(edit exercise, 14)
  make_all(edit exercise, [:turn(:tank), :turn(:drain)])
  pump(edit exercise, 14)
  make_all(edit exercise, [:turn(:tank)])
  pump(edit exercise, 6)
  expect blamed_moves(exercise).is_empty()
}

test "water that the last job left counts toward the rinse" {
  usual = first_racking().cellar
  cellar = Cellar(
    [usual.tank(:tub), usual.tank(:one), usual.tank(:two), usual.tank(:three)],
    Hose.full_of(volume([(:water, 12)])),
    usual.outlet,
  )
  (liters, stars) = each((16, 3), (15, 0))
  var exercise = Exercise(Job { ..first_racking(), cellar })
  rack(edit exercise, :bottom_2, rinse_liters: liters)
  expect grade(exercise).stars == stars
}

test "a little water amid the wine leaves the line rinsed, and a liter of sediment doesn't" {
  (valve, unrinsed) = each((Valve.water, 0), (Valve.bottom_1, 5))
  var exercise = Exercise(first_racking())
  rinse(edit exercise, :bottom_2, 28)
  pump(edit exercise, 10)
  draw_from(edit exercise, valve)
  pump(edit exercise, 1)
  draw_from(edit exercise, :racking_1)
  pump(edit exercise, 28)
  make_all(edit exercise, [:turn(:tank)])
  pump(edit exercise, 5)
  expect exercise.losses.count(loss => loss.harm == :unrinsed) == unrinsed
}
