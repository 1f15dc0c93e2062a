import ./rules/advice { advice_for }
import ./rules/coach { next_move }
import ./rules/fitting { Lever }
import ./rules/four_jobs { first_racking }
import ./rules/helpers { connect, heed, let_flow, spill }
import ./rules/samples { Seed, each_job }

type Liters = Int where 0 <= it <= 60

// These leave layers of any thickness in any tank, at any point of a job.
type Mishap = pipe(Valve, Valve, Lever, Liters) | pour(Valve, u8) | heed_coach(u8)
type Mishaps = List<Mishap> where it.size <= 8

fn commit(edit exercise: Exercise, mishap: Mishap) {
  match mishap {
    :pipe(from, to, lever, liters) => {
      connect(edit exercise, from, to)
      exercise.make(:turn(lever))
      exercise.make(:start_pump)
      let_flow(edit exercise, liters)
    }
    :pour(valve, liters) => {
      exercise.make(:open_valve(valve))
      for _ in 0..liters { exercise.run_leak(valve) }
    }
    :heed_coach(steps) => for _ in 0..steps {
      if not exercise.is_over() and next_move(exercise).move != :finish { heed(edit exercise) }
    }
  }
}

// Whether stopping up to 5 L late would draw the job's wine into a line that isn't rinsed for it.
fn is_harmful_if_late(exercise: Exercise) -> Bool {
  var late = copy exercise
  for _ in 0..5 {
    var lining = late.lining
    for liquid in late.cellar.line() { lining = lining.after(liquid) }
    wine = late.job.wine
    if late.cellar.next_drawn(late.setup) == wine and not lining.is_fit_for(wine) { return true }
    late.run_pump()
  }

  false
}

// Follows the coach until the pump is off. It has to slow the pump and say to be ready for just the
// last 5 L, if a late stop would be harmful, and otherwise never say so.
fn expect_fair_warning(edit exercise: Exercise) {
  var liters = 0, moments = List<(Int, Bool)>()
  while exercise.status == :pumping and next_move(exercise).move != :stop_pump {
    given = advice_for(exercise)
    words = in_words(given, exercise)

    // Once the water has run out, the coach says only to make things safe and go back.
    if not given.is_out_of_water {
      moments.push((liters, given.needs_care and words.contains("ready to stop")))
    }

    if words.contains("sediment") {
      expect exercise.cellar.next_drawn(exercise.setup) == :sediment
    }

    if given.move is none { liters += 1 }
    heed(edit exercise)
  }

  is_harmful = exercise.status == :pumping and is_harmful_if_late(exercise)
  for (at, was_warned) in moments { expect was_warned == (is_harmful and liters - at <= 5) }
  exercise.make(:stop_pump)
}

fn expect_fair_warnings(take mess: Exercise) {
  var exercise = mess
  while not exercise.is_over() and not advice_for(exercise).is_to_go_back() {
    if exercise.status == :pumping {
      expect_fair_warning(edit exercise)
    } else {
      heed(edit exercise)
    }
  }
}

test "whatever the helper did, the coach warns of just those stops that mustn't be late" (
  mishaps: Mishaps,
  seed: Seed,
) {
  set_time_limit(3m)
  var exercise = Exercise(each_job(seed))
  for mishap in mishaps { commit(edit exercise, mishap) }
  expect_fair_warnings(exercise)
}

// The advice after each liter or move, from here until the pump has to stop.
fn words_until_stop(take start: Exercise) -> List<Text> {
  var exercise = start, said = List<Text>()
  while next_move(exercise).move != :stop_pump {
    said.push(in_words(advice_for(exercise), exercise))
    heed(edit exercise)
  }

  said
}

// The first job with this much sediment left, followed until the pump starts to draw that off.
fn drawing_sediment(liters: Int) -> Exercise {
  var exercise = Exercise(first_racking())
  spill(edit exercise, :bottom_1, 30 - liters)
  while exercise.setup.intake != :bottom_1 or exercise.status != :pumping { heed(edit exercise) }
  exercise
}

const sediment_warning = "The sediment is nearly off. Be ready to stop the pump, since the last of the Pinot Noir needs another rinse."

test "with fewer than 5 L before the wine, all of them are warned of" {
  expect words_until_stop(drawing_sediment(3)) == List<Text>.filled(3, sediment_warning)
}

test "a turn of the lever that's due in the last 5 L doesn't hide the warning" {
  expect words_until_stop(drawing_sediment(29))[27..] == [
    sediment_warning,
    "What's next out isn't your Pinot Noir. Turn the lever to the drain now! Then be ready to stop, as the line needs a rinse.",
    sediment_warning,
  ]
}

// The first job after these mishaps, followed until the coach has the pump running.
fn pumping_after(mishaps: [Mishap]) -> Exercise {
  var exercise = Exercise(first_racking())
  for mishap in mishaps { commit(edit exercise, mishap) }
  exercise.make(:stop_pump)
  while exercise.status != :pumping { heed(edit exercise) }
  exercise
}

test "the coach warns when the last of the tub's water has wine behind it" {
  // The tub is emptied, and then gets 10 L of wine, with 8 L of water beneath it.
  said = words_until_stop(pumping_after([
    :pipe(:racking_1, :bottom_2, :drain, 10),
    :pipe(:water, :bottom_2, :drain, 8),
    :pipe(:racking_1, :bottom_2, :drain, 10),
    :pour(:water, 232),
    :pipe(:racking_1, :water, :tank, 18),
  ]))
  expect said.map(words => words.contains("would draw Pinot Noir from the water tub"))
    == [false, false, false, true, true, true, true, true]
}

test "the coach warns of wine that has yet to reach the tank that the intake is on" {
  // Tank 2 has only 4 L of sediment, and the last of the wine is 2 L from the end of the line.
  said = words_until_stop(pumping_after([
    :pipe(:bottom_1, :bottom_2, :drain, 28),
    :pipe(:bottom_1, :bottom_2, :tank, 4),
    :pipe(:bottom_1, :bottom_2, :drain, 24),
    :pipe(:bottom_2, :racking_2, :drain, 0),
    :pour(:bottom_1, 174),
  ]))
  expect said.size == 5 and said.all(words => words.contains("ready to stop"))
}
