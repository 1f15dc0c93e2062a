import ./four_jobs { first_racking }
import ./helpers { after, make_all, primed, rack }

test "the grade goes by the liters lost" {
  (late, expected) =
    each((0, Grade.flawless), (1, :close), (6, :close), (7, :costly), (40, :costly), (41, :failed))
  var exercise = Exercise(first_racking())
  rack(edit exercise, :bottom_2, late_to_tank: late)
  expect grade(exercise) == expected
}

test "a halted exercise earns nothing, though it lost nothing" {
  exercise = after(first_racking(), [:couple(:intake, :water), :start_pump])
  expect grade(exercise) == :halted and all_losses(exercise).is_empty()
}

test "wine that's left behind is blamed on finishing" {
  var exercise = primed(first_racking(), :bottom_2)
  make_all(edit exercise, [:finish])
  step = exercise.log.size - 1
  expect findings(all_losses(exercise)) == [
    Finding { loss: Loss { harm: :left_in_tank, liquid: :pinot, step }, liters: 172 },
    Finding { loss: Loss { harm: :left_in_hoses, liquid: :pinot, step }, liters: 28 },
  ]
}
