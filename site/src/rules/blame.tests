import ./cellar { Cellar }
import ./exercise { Exercise }
import ./fitting { Lever }
import ./four_jobs { deep_sediment, first_racking, jobs, night_shift, tight_fit }
import ./helpers {
  Event, after, blamed_moves, blamed_steps, draw_from, let_flow, make_all, play, primed, pump, rack,
}
import ./liquid { volume }
import ./move { Move }
import ./tank { Tank, heel }

test "a late switch is blamed on the run that sent wine to the drain, whatever was done since" {
  var exercise = primed(first_racking(), :bottom_2)
  started = exercise.log.size
  make_all(edit exercise, [:start_pump, :check(:three)])
  let_flow(edit exercise, 2)
  expect exercise.losses == List.filled(2, Loss { harm: :drained, liquid: :pinot, step: started })
}

test "an early switch waters the wine, and is blamed on the lever" {
  var exercise =
    after(deep_sediment(), [:couple(:outlet, :bottom_1), :open_valve(:bottom_1), :open_vent(:one)])
  draw_from(edit exercise, :water)
  make_all(edit exercise, [:start_pump, :turn(:tank)])
  let_flow(edit exercise, 31)
  expect blamed_moves(exercise) == [(3, :contaminated(:one), :water, :turn(:tank))]
}

test "wine sent to another wine's tank is blamed on the outlet's coupling" {
  var exercise = primed(first_racking(), :bottom_3)
  make_all(edit exercise, [:turn(:tank)])
  pump(edit exercise, 54)
  expect blamed_moves(exercise) == [
    (54, :contaminated(:three), :pinot, :couple(:outlet, :bottom_3)),
    (4, :overflowed(:three), :chardonnay, :couple(:outlet, :bottom_3)),
  ]
}

test "an overflow is blamed on choosing a tank that's too small" {
  outlet = each(Valve.racking_1, Valve.bottom_1)
  var exercise = primed(tight_fit(), outlet)
  make_all(edit exercise, [:turn(:tank)])
  pump(edit exercise, 175)
  expect blamed_moves(exercise) == [(5, :overflowed(:one), :chardonnay, :couple(:outlet, outlet))]
  expect step_numbers(exercise) == List.filled(5, 1)
}

// The first 14 steps of the night shift, which rinse the line and couple it to this valve.
fn night_shift_into(outlet: Valve) -> Exercise {
  var exercise =
    after(night_shift(), [:turn(:drain), :uncouple(:outlet, :bottom_1), :couple(:outlet, outlet)])
  draw_from(edit exercise, :water)
  pump(edit exercise, 30)
  draw_from(edit exercise, :racking_2)
  make_all(edit exercise, [:open_vent(:two), :open_vent(outlet.vessel), :open_valve(outlet)])
  exercise
}

// The step that each loss is blamed on, numbered as the debrief does.
fn step_numbers(exercise: Exercise) -> List<Int> { exercise.losses.map(loss => loss.step + 1) }

test "where no tank holds all the wine, an overflow is blamed on the run that went on too long" {
  (outlet, room) = each((Valve.bottom_3, 200), (Valve.racking_1, 140))
  var exercise = night_shift_into(outlet)
  pump(edit exercise, 28)
  make_all(edit exercise, [:turn(:tank)])
  pump(edit exercise, room + 5)
  expect blamed_moves(exercise) == [(5, :overflowed(outlet.vessel), :pinot, :start_pump)]
  expect step_numbers(exercise) == List.filled(5, 18)
}

test "overfilling a right tank is blamed on the lever, if that's what set the wine flowing" {
  var exercise = night_shift_into(:bottom_3)
  make_all(edit exercise, [:start_pump])
  let_flow(edit exercise, 28)
  make_all(edit exercise, [:turn(:tank)])
  let_flow(edit exercise, 205)
  expect blamed_moves(exercise) == [(5, :overflowed(:three), :pinot, :turn(:tank))]
  expect step_numbers(exercise) == List.filled(5, 16)
}

test "overfilling a right tank a liter at a time is blamed on those liters" {
  var exercise = night_shift_into(:bottom_3)
  pump(edit exercise, 28)
  make_all(edit exercise, [:turn(:tank)])
  pump(edit exercise, 200)
  make_all(edit exercise, [:nudge, :nudge])
  expect blamed_moves(exercise) == [(2, :overflowed(:three), :pinot, :nudge)]
  expect step_numbers(exercise) == [20, 20]
}

test "a right tank's coupling isn't blamed for an overflow, even if it's made while wine flows" {
  var exercise = night_shift_into(:bottom_3)
  pump(edit exercise, 28)
  make_all(edit exercise, [:turn(:tank), :start_pump])
  let_flow(edit exercise, 100)
  make_all(edit exercise, [
    :open_vent(:one), :open_valve(:bottom_1),
    :uncouple(:outlet, :bottom_3), :couple(:outlet, :bottom_1),
  ])
  let_flow(edit exercise, 145)
  expect blamed_moves(exercise) == [(5, :overflowed(:one), :pinot, :start_pump)]
  expect step_numbers(exercise) == List.filled(5, 18)
}

test "water that overflows a tank is blamed on a coupling that was made with the pump running" {
  var exercise = after(first_racking(), [:open_valve(:bottom_3), :open_vent(:three)])
  draw_from(edit exercise, :water)
  pump(edit exercise, 28)
  make_all(edit exercise, [:turn(:tank), :start_pump, :couple(:outlet, :bottom_3)])
  let_flow(edit exercise, 52)
  expect blamed_moves(exercise) == [
    (52, :contaminated(:three), :water, :couple(:outlet, :bottom_3)),
    (2, :overflowed(:three), :chardonnay, :couple(:outlet, :bottom_3)),
  ]
}

test "wine that makes the water tub overflow is blamed on the coupling" {
  var exercise = night_shift_into(:bottom_3)
  pump(edit exercise, 28)
  make_all(edit exercise, [
    :close_valve(:bottom_3), :uncouple(:outlet, :bottom_3), :couple(:outlet, :water),
    :open_valve(:water), :turn(:tank),
  ])
  pump(edit exercise, 45)
  expect blamed_moves(exercise) == [
    (45, :contaminated(:tub), :pinot, :couple(:outlet, :water)),
    (5, :overflowed(:tub), :water, :couple(:outlet, :water)),
  ]
  expect step_numbers(exercise) == List.filled(50, 19)
}

test "wine that makes the tank being racked overflow is blamed on the coupling" {
  var exercise = night_shift_into(:bottom_1)
  make_all(edit exercise, [
    :close_valve(:bottom_1), :uncouple(:outlet, :bottom_1), :couple(:outlet, :bottom_2),
    :open_valve(:bottom_2),
  ])
  draw_from(edit exercise, :racking_1)
  pump(edit exercise, 28)
  make_all(edit exercise, [:turn(:tank)])
  pump(edit exercise, 45)
  expect blamed_moves(exercise) == [(3, :overflowed(:two), :pinot, :couple(:outlet, :bottom_2))]
}

// A tank with a little of either wine, and room for just under, exactly or just over 40 L.
fn each_tank() -> Tank {
  (wine, room) = (each(Liquid.pinot, Liquid.chardonnay), each(39, 40, 41))
  Tank(10 + room, volume([(wine, 10)]))
}

test "a tank of the job's wine is called the wrong one only if another would have lost nothing" {
  usual = night_shift()
  source = Tank(100, volume([(:sediment, heel), (:pinot, 40)]))
  cellar = Cellar(
    [usual.cellar.tank(:tub), each_tank(), source, each_tank()],
    usual.cellar.intake,
    usual.cellar.outlet,
  )
  job = Job { ..usual, cellar, outlet: none, lever: :drain }
  (chosen, other) = each((Valve.bottom_1, Valve.bottom_3), (Valve.bottom_3, Valve.bottom_1))
  var exercise = Exercise(job), alternative = Exercise(job)
  rack(edit exercise, chosen)
  rack(edit alternative, other)
  was_other_better = alternative.losses.is_empty()
  has_mixed = cellar.tank(chosen.vessel).amount(:chardonnay) > 0
  culprit: Move = if has_mixed or was_other_better { :couple(:outlet, chosen) } else { :start_pump }
  for loss in exercise.losses { expect exercise.log[loss.step].move == culprit }
}

test "wine from the wrong tank is blamed on the intake's coupling" {
  var exercise = after(first_racking(), [:open_vent(:three)])
  draw_from(edit exercise, :racking_3)
  pump(edit exercise, 10)
  draw_from(edit exercise, :water)
  pump(edit exercise, 40)
  expect blamed_moves(exercise) == [(10, :drained, :chardonnay, :couple(:intake, :racking_3))]
}

test "a later coupling to the wrong tank isn't blamed for what an earlier one drew" {
  var exercise = after(first_racking(), [:open_vent(:three)])
  draw_from(edit exercise, :racking_3)
  pump(edit exercise, 10)
  draw_from(edit exercise, :bottom_3)
  draw_from(edit exercise, :water)
  pump(edit exercise, 40)
  expect blamed_moves(exercise) == [(10, :drained, :chardonnay, :couple(:intake, :racking_3))]
}

test "wine that strayed into the source is still blamed on the coupling that first drew it" {
  var exercise = after(first_racking(), [
    :couple(:outlet, :bottom_1), :open_valve(:bottom_1), :open_vent(:one), :open_vent(:three),
  ])
  draw_from(edit exercise, :racking_3)
  pump(edit exercise, 3)
  draw_from(edit exercise, :water)
  pump(edit exercise, 25)
  make_all(edit exercise, [:turn(:tank)])
  pump(edit exercise, 3)
  make_all(edit exercise, [:turn(:drain), :close_valve(:bottom_1), :uncouple(:outlet, :bottom_1)])
  draw_from(edit exercise, :racking_3)
  draw_from(edit exercise, :bottom_1)
  pump(edit exercise, 61)
  expect blamed_moves(exercise) == [
    (3, :contaminated(:one), :chardonnay, :couple(:intake, :racking_3)),
    (3, :drained, :chardonnay, :couple(:intake, :racking_3)),
  ]
  expect step_numbers(exercise) == List.filled(6, 5)
}

test "of several couplings that sent a stray wine into a tank, the last is blamed as it's drawn" {
  var exercise = after(first_racking(), [
    :couple(:outlet, :bottom_1), :open_valve(:bottom_1), :open_vent(:one), :open_vent(:three),
  ])
  for (valve, liters) in [(Valve.racking_3, 2), (Valve.bottom_3, 1), (Valve.water, 25)] {
    draw_from(edit exercise, valve)
    pump(edit exercise, liters)
  }

  make_all(edit exercise, [:turn(:tank)])
  pump(edit exercise, 3)
  make_all(edit exercise, [:turn(:drain), :close_valve(:bottom_1), :uncouple(:outlet, :bottom_1)])
  draw_from(edit exercise, :bottom_1)
  pump(edit exercise, 61)
  expect blamed_moves(exercise) == [
    (2, :contaminated(:one), :chardonnay, :couple(:intake, :racking_3)),
    (1, :contaminated(:one), :chardonnay, :couple(:intake, :bottom_3)),
    (3, :drained, :chardonnay, :couple(:intake, :bottom_3)),
  ]
}

test "a leak is blamed on opening the valve, or on taking its hose off" {
  var exercise = after(first_racking(), [:open_valve(:racking_3), :check(:two)])
  exercise.run_leak(:racking_3)
  make_all(edit exercise, [
    :couple(:intake, :racking_3), :uncouple(:intake, :racking_3), :open_valve(:water),
  ])
  exercise.run_leak(:racking_3)
  expect blamed_moves(exercise) == [
    (1, :leaked(:racking_3), :chardonnay, :open_valve(:racking_3)),
    (1, :leaked(:racking_3), :chardonnay, :uncouple(:intake, :racking_3)),
  ]
}

test "taking the outlet off while it flows is blamed for the spill" {
  var exercise = primed(first_racking(), :bottom_2)
  make_all(edit exercise, [:turn(:tank), :start_pump, :uncouple(:outlet, :bottom_2)])
  let_flow(edit exercise, 2)
  expect blamed_moves(exercise) == [(2, :spilled, :pinot, :uncouple(:outlet, :bottom_2))]
}

test "unrinsed wine is blamed on the coupling that drew it, even from a tank that wasn't the job's" {
  var exercise = after(tight_fit(), [
    :couple(:outlet, :bottom_3), :open_valve(:bottom_3), :open_vent(:three), :open_vent(:one),
  ])

  // The hose may have been on the right tank first, with nothing drawn.
  if each(false, true) { draw_from(edit exercise, :racking_2) }
  draw_from(edit exercise, :racking_1)
  pump(edit exercise, 28)
  make_all(edit exercise, [:turn(:tank)])
  pump(edit exercise, 6)
  expect blamed_moves(exercise) == [(6, :unrinsed, :chardonnay, :couple(:intake, :racking_1))]
}

test "wine that's drawn before the rinse isn't blamed on the coupling that follows the rinse" {
  var exercise = after(first_racking(), [
    :couple(:outlet, :bottom_2), :open_valve(:bottom_2), :open_vent(:two), :open_vent(:one),
  ])
  draw_from(edit exercise, :racking_1)
  pump(edit exercise, 6)
  draw_from(edit exercise, :water)
  pump(edit exercise, 20)
  draw_from(edit exercise, :racking_1)
  pump(edit exercise, 2)
  make_all(edit exercise, [:turn(:tank)])
  pump(edit exercise, 6)
  expect blamed_moves(exercise) == [(6, :unrinsed, :pinot, :couple(:intake, :racking_1))]
  expect step_numbers(exercise) == List.filled(6, 5)
}

test "racked wine that's drawn again with no rinse isn't blamed on the coupling that racked it" {
  var exercise = primed(first_racking(), :bottom_2)
  make_all(edit exercise, [:turn(:tank), :open_vent(:three)])
  pump(edit exercise, 50)
  draw_from(edit exercise, :racking_3)
  pump(edit exercise, 1)
  draw_from(edit exercise, :racking_2)
  pump(edit exercise, 32)
  expect blamed_moves(exercise) == [
    (1, :contaminated(:two), :chardonnay, :couple(:intake, :racking_3)),
    (4, :unrinsed, :pinot, :couple(:intake, :racking_2)),
  ]
}

test "whatever happens, a loss is blamed on a move that lets liquid flow" (events: List<Event>) {
  var exercise = Exercise(jobs[each(0..jobs.size)])
  for event in events { play(edit exercise, event) }
  for loss in exercise.losses {
    move = exercise.log[loss.step].move
    if loss.harm is :leaked(valve) {
      expect move is :open_valve(it) | :uncouple(_, it) and it == valve
    } else {
      expect move is :start_pump | :nudge | :turn(_) | :couple(_, _) | :uncouple(:outlet, _)
    }
  }
}

test "whatever happens, a loss has a misdraw just if it's the intake's, and that splits no finding" (
  events: List<Event>,
) {
  var exercise = Exercise(jobs[each(0..jobs.size)])
  for event in events { play(edit exercise, event) }
  for loss in exercise.losses {
    expect (loss.misdraw is not none) == (exercise.log[loss.step].move is :couple(:intake, _))
  }

  told = blamed_steps(exercise).map(((_, harm, liquid, step)) => (harm, liquid, step))
  expect Set.of(told).size == told.size
}

type Gulp = Int where 0 <= it <= 20
type Gulps = List<(Supply, Gulp)> where it.size <= 8

table Supply | valve: Valve {
  water      | :water
  racking    | :racking_3
  bottom     | :bottom_3
}

test "each coupling to the wrong tank is blamed for just the liters that it drew" (gulps: Gulps) {
  var exercise = after(first_racking(), [:open_vent(:three)]), expected = List<Int>()
  for (supply, liters) in gulps {
    draw_from(edit exercise, supply.valve)
    coupling = exercise.log.size - 2
    if supply != :water { expected.append(List.filled(liters, coupling)) }
    pump(edit exercise, liters)
  }

  draw_from(edit exercise, :water)
  pump(edit exercise, 28)
  expect exercise.losses.map(loss => Int(loss.step)) == expected
}

type Sip = Int where 0 <= it <= 8
type Sips = List<(Valve, Sip)> where it.size <= 8

test "the job's wine that's pumped away is blamed on the intake just if it's from another tank" (
  sips: Sips,
  lever: Lever,
) {
  // Tank 3 and the tub get some of the Chardonnay too, and then the outlet is left loose.
  var exercise = primed(tight_fit(), :bottom_3)
  make_all(edit exercise, [:turn(:tank), :open_vent(:one)])
  pump(edit exercise, 50)
  make_all(edit exercise, [
    :uncouple(:outlet, :bottom_3), :couple(:outlet, :water), :open_valve(:water),
  ])
  pump(edit exercise, 20)
  make_all(edit exercise, [
    :uncouple(:outlet, :water), :close_valve(:water), :close_valve(:bottom_3),
  ])
  exercise.make(:turn(lever))
  before = exercise.losses.size

  // For each liter of wine that's in the line or drawn, the coupling to blame, if it's one.
  var expected = List<Int?>.filled(28, none)
  for (valve, liters) in sips {
    draw_from(edit exercise, valve)
    coupling: Int? = if valve.vessel is :one | :three { exercise.log.size - 2 } else { none }
    for _ in 0..liters {
      if exercise.cellar.next_drawn(exercise.setup) == :chardonnay { expected.push(coupling) }
      exercise.make(:nudge)
    }
  }

  draw_from(edit exercise, :racking_2)
  pump(edit exercise, 28)
  lost = exercise.losses[before..].filter(loss => loss.liquid == :chardonnay)
  expect lost.size == expected.size
  for at, loss in lost {
    if expected[at] is some(coupling) {
      expect loss.step == coupling and loss.misdraw is some(:other_tank(_))
    } else {
      expect exercise.log[loss.step].move is :nudge | :start_pump
    }
  }
}
