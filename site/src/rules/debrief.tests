import ./helpers { after, draw_from, make_all, primed, pump }
import ./job { first_racking }

// The first job, done properly except that the lever is turned this many liters late.
fn racked(late: Int) -> Exercise {
  var exercise = primed(first_racking(), :bottom_2)
  pump(edit exercise, late)
  make_all(edit exercise, [:turn(:tank)])
  pump(edit exercise, 172 - late)
  draw_from(edit exercise, :water)
  pump(edit exercise, 28)
  make_all(edit exercise, [:finish])
  exercise
}

test "the grade goes by the liters lost" {
  expect [0, 1, 6, 7, 40, 41].map(late => grade(racked(late)))
    == [Grade.flawless, :close, :close, :costly, :costly, :failed]
}

test "a halted exercise earns nothing, though it lost nothing" {
  exercise = after(first_racking(), [:couple(:intake, :water), :start_pump])
  expect grade(exercise) == :halted and all_losses(exercise).is_empty()
}

test "wine that's left behind is blamed on finishing" {
  var exercise = primed(first_racking(), :bottom_2)
  make_all(edit exercise, [:finish])
  step = exercise.log.size - 1
  expect findings(all_losses(exercise)) == [
    Finding { loss: Loss { harm: :left_in_tank, liquid: :pinot, step }, liters: 172 },
    Finding { loss: Loss { harm: :left_in_hoses, liquid: :pinot, step }, liters: 28 },
  ]
}
