import ./four_jobs { deep_sediment, first_racking }
import ./helpers { draw_from, pump }
import ./exercise { Exercise }

test "a change is seen five liters before it's due, and not sooner" {
  var exercise = Exercise(each(first_racking(), deep_sediment()))
  draw_from(edit exercise, :water)
  pump(edit exercise, 22)
  expect change_ahead(exercise.cellar) is none
  pump(edit exercise, 1)
  expect change_ahead(exercise.cellar) == some((Liquid.water, 5))
  pump(edit exercise, 5)
  expect change_ahead(exercise.cellar) is none and next_out(exercise.cellar) == :water
  expect not exercise.cellar.drain.has(:water)
}
