import ./four_jobs { first_racking }

fn rinsing() -> Attempt {
  var attempt = Attempt(first_racking())
  attempt.move_hose(:intake, :water)
  attempt.make(:open_valve(:water))
  attempt.make(:start_pump)
  for _ in 0..5 { attempt.run_pump() }
  attempt
}

fn moves(attempt: Attempt) -> List<Move> { attempt.exercise.log.map(step => step.move) }

test "Undo takes back one nudge, and Redo takes back the whole run of them" {
  var attempt = rinsing()
  attempt.make(:stop_pump)
  for _ in 0..3 { attempt.make(:nudge) }
  attempt.undo()
  expect attempt.exercise.cellar.drain.size == 7
  attempt.go_back_to(4)
  expect attempt.exercise.cellar.drain.size == 5 and moves(attempt).last() == :stop_pump
}

test "Undo passes over the stop that's left on top by Undo or Redo" {
  var attempt = rinsing()
  attempt.make(:stop_pump)
  attempt.make(:nudge)
  if each(true, false) { attempt.undo() } else { attempt.go_back_to(4) }
  expect moves(attempt).last() == :stop_pump and attempt.exercise.cellar.drain.size == 5
  attempt.undo()
  expect moves(attempt) == [:couple(:intake, :water), :open_valve(:water)]
  expect attempt.exercise.cellar.drain.is_empty()
}

test "a move that's refused, or a second nudge with nothing to draw, is nothing to undo" {
  var attempt = Attempt(first_racking())
  for move in [Move.stop_pump, :nudge, :nudge] { attempt.make(move) }
  attempt.undo()
  expect not attempt.can_undo()
}

test "going back to a coupling puts its hose back on the valve that it came from" {
  var attempt = rinsing()
  attempt.move_hose(:intake, :racking_1)
  expect attempt.exercise.is_over()
  attempt.go_back_to(4)
  expect attempt.exercise.setup.intake == :water and attempt.exercise.cellar.drain.size == 5
  expect moves(attempt) == [:couple(:intake, :water), :open_valve(:water), :start_pump, :stop_pump]
}

test "the first step can be done over, however much was done since" {
  set_time_limit(2m)
  var attempt = rinsing()
  for _ in 0..28 { attempt.run_pump() }
  attempt.make(:stop_pump)
  attempt.move_hose(:intake, :bottom_1)
  attempt.move_hose(:outlet, :racking_1)
  for move in [Move.open_valve(:bottom_1), :open_valve(:racking_1), :open_vent(:one)] {
    attempt.make(move)
  }

  // With the lever on the drain, the water and the sediment go. Then the wine goes round and round.
  for _ in 0..58 { attempt.make(:nudge) }
  attempt.make(:turn(:tank))
  for _ in 0..10_001 { attempt.make(:nudge) }
  attempt.go_back_to(0)
  expect moves(attempt).is_empty() and attempt.exercise.cellar == first_racking().cellar
}
