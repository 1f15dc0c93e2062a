// All that the coach tells the page. coach.stet chooses the move, going by forecast.stet for the
// water, and warning.stet plays ahead to an urgent stop. ../coaching.stet puts it in words.
import ./coach { Stage, next_move }
import ./exercise { Exercise }
import ./glass { change_ahead, glass_liters }
import ./move { Move }
import ./warning { is_urgent_stop_near }

pub data Advice {
  stage: Stage,

  // There's no move while the right thing is to let the pump run, or to go back.
  move: Move?,
  is_out_of_water: Bool,

  // Whether to warn of a stop that's still to come, and mustn't be late.
  is_stop_near: Bool,

  // Whether a move is due or soon will be, so that the pump should be slowed.
  needs_care: Bool,
}

pub fn Advice.is_to_go_back(self) -> Bool { @is_out_of_water and @move is none }

pub fn advice_for(exercise: Exercise) -> Advice {
  // It's the move that's proved right, or else where the hose goes that's to be taken off.
  spec chosen = next_move(exercise)
  claim result.is_out_of_water == chosen.is_out_of_water
  claim result.move == chosen.move
    or (chosen.move is some(:uncouple(end, _))
      and result.move is some(:couple(it, _))
      and it == end)

  next = next_move(exercise)
  is_stop_near =
    not next.is_out_of_water and next.move != :stop_pump and is_urgent_stop_near(exercise)
  Advice {
    stage: next.stage,
    move: as_one_gesture(next.move, exercise),
    is_out_of_water: next.is_out_of_water,
    is_stop_near,
    needs_care: next.move is not none or is_stop_near or is_change_in_sight(exercise),
  }
}

// A hose is moved in one gesture, so advice to take it off is given as advice on where it goes.
fn as_one_gesture(move: Move?, exercise: Exercise) -> Move? {
  some(:uncouple(end, valve)) = move else return move
  var later = copy exercise
  later.make(:uncouple(end, valve))
  then = next_move(later).move
  if then is some(:couple(moved, _)) and moved == end { then } else { move }
}

// Whether the glass shows another liquid coming, or the receiving tank is nearly full.
fn is_change_in_sight(exercise: Exercise) -> Bool {
  is_nearly_full = exercise.setup.receiving() is some(valve)
    and exercise.cellar.tank(valve.vessel).room() < glass_liters
  is_nearly_full or change_ahead(exercise.cellar) is not none
}
