import ./four_jobs { first_racking }
import ./helpers { after, let_flow, make_all }

const on_tank_1: List<Move> = [:couple(:intake, :racking_1), :open_valve(:racking_1)]

test "pumping from an unvented tank halts before a liter moves" {
  how = each(Move.start_pump, Move.nudge)
  exercise = after(first_racking(), on_tank_1 + [how])
  expect exercise.status == :halted(:closed_vent(:intake, :one))
  expect exercise.cellar == first_racking().cellar
}

test "closing a valve on a running pump halts it for good" {
  var exercise = after(first_racking(), on_tank_1 + [:open_vent(:one), :start_pump])
  let_flow(edit exercise, 3)
  exercise.make(:close_valve(:racking_1))
  expect exercise.status == :halted(:closed_valve(:intake, :racking_1))

  exercise.make(:open_valve(:racking_1))
  let_flow(edit exercise, 3)
  expect exercise.is_over() and exercise.cellar.drain.size == 3
}

test "turning the lever toward a closed valve halts a running pump" {
  var exercise = after(first_racking(), on_tank_1 + [:open_vent(:one), :start_pump])
  make_all(edit exercise, [:couple(:outlet, :bottom_2), :turn(:tank)])
  expect exercise.status == :halted(:closed_valve(:outlet, :bottom_2))
}

test "the pump cuts out when the wine is down to the racking valve" {
  var exercise = after(first_racking(), on_tank_1 + [:open_vent(:one), :start_pump])
  let_flow(edit exercise, 500)
  expect exercise.status == :resting
  expect exercise.log.last() == Step { move: :start_pump, pumped: 200, ran_dry: true }
}

test "nudges in a row are one step" {
  exercise = after(first_racking(), on_tank_1 + [:open_vent(:one), :nudge, :nudge])
  expect exercise.log.size == 4 and exercise.log.last() == Step { move: :nudge, pumped: 2 }
}

test "a valve takes one hose" {
  expect not after(first_racking(), on_tank_1).allows(:couple(:outlet, :racking_1))
}

test "the job can't be finished while a valve is pouring" {
  var exercise = after(first_racking(), [:open_valve(:racking_3)])
  expect exercise.leaks() == [:racking_3] and not exercise.allows(:finish)
  make_all(edit exercise, [:close_valve(:racking_3), :finish])
  expect exercise.status == :finished
}
