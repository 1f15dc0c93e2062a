import ./exercise { Exercise }
import ./four_jobs { deep_sediment, first_racking, night_shift, tight_fit }
import ./helpers { after, blamed_moves, draw_from, make_all, primed, pump }

test "rinse water and the last job's wine go down the drain at no loss" {
  exercise = primed(first_racking(), :bottom_2)
  expect exercise.cellar.drain.size == 56 and exercise.losses.is_empty()
}

test "the last job's sediment is no loss in the tank being racked" {
  var exercise = after(night_shift(), [
    :turn(:drain), :uncouple(:outlet, :bottom_1), :couple(:outlet, :bottom_2),
    :open_valve(:bottom_2), :open_vent(:two),
  ])
  draw_from(edit exercise, :water)
  pump(edit exercise, 16)
  make_all(edit exercise, [:turn(:tank)])
  pump(edit exercise, 5)
  expect exercise.cellar.tank(:two).amount(:sediment) == 43 and exercise.losses.is_empty()
}

test "sediment that follows the wine into the clean tank is a loss" {
  var exercise = primed(deep_sediment(), :bottom_1)
  make_all(edit exercise, [:turn(:tank)])
  pump(edit exercise, 222)
  expect blamed_moves(exercise) == [(2, :contaminated(:one), :sediment, :start_pump)]
}

test "water ahead of the last job's wine is no rinse" {
  var exercise = after(tight_fit(), [
    :couple(:outlet, :bottom_3), :open_valve(:bottom_3), :open_vent(:three), :open_vent(:two),
  ])
  draw_from(edit exercise, :racking_2)
  pump(edit exercise, 28)
  make_all(edit exercise, [:turn(:tank)])
  pump(edit exercise, 6)
  expect blamed_moves(exercise) == [(6, :unrinsed, :chardonnay, :couple(:intake, :racking_2))]
}

// The first job, with Tank 3's wine drawn up to the sight glass and aimed back at Tank 3.
fn chardonnay_going_home(rinse: Int) -> Exercise {
  var exercise = after(first_racking(), [
    :couple(:outlet, :bottom_3), :open_valve(:bottom_3), :open_vent(:three),
  ])
  draw_from(edit exercise, :water)
  pump(edit exercise, rinse)
  draw_from(edit exercise, :racking_3)
  pump(edit exercise, 28)
  make_all(edit exercise, [:turn(:tank)])
  pump(edit exercise, 6)
  exercise
}

test "another tank's wine is no safer in an unrinsed line than the job's is" {
  expect blamed_moves(chardonnay_going_home(each(0, 1, 27)))
    == [(6, :unrinsed, :chardonnay, :couple(:intake, :racking_3))]
  expect blamed_moves(chardonnay_going_home(28)).is_empty()
}

test "after another wine, the line needs a new rinse" {
  var exercise = chardonnay_going_home(28)
  draw_from(edit exercise, :racking_1)
  make_all(edit exercise, [:open_vent(:one)])
  pump(edit exercise, 28)
  make_all(edit exercise, [
    :close_valve(:bottom_3), :uncouple(:outlet, :bottom_3), :couple(:outlet, :bottom_2),
    :open_valve(:bottom_2), :open_vent(:two),
  ])
  pump(edit exercise, 4)
  expect blamed_moves(exercise) == [(4, :unrinsed, :pinot, :couple(:intake, :racking_1))]
}
