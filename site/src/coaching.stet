// The coach's advice, in words.
import ./rules/advice { Advice }
import ./rules/coach { Stage }
import ./rules/exercise { Exercise }
import ./rules/fitting { End, Valve }
import ./rules/move { Move }

pub fn in_words(given: Advice, exercise: Exercise) -> Text {
  if given.is_out_of_water { return out_of_water(given.move) }
  move = given.move else {
    return if given.is_stop_near {
      warning_to_stop(exercise)
    } else {
      while_pumping(given.stage, exercise)
    }
  }

  words = move_in_words(move, given.stage, exercise)
  if given.is_stop_near {
    "{words} Then be ready to stop, as the line needs a rinse."
  } else {
    words
  }
}

fn move_in_words(move: Move, stage: Stage, exercise: Exercise) -> Text {
  wine = exercise.job.wine.label
  match move {
    :check(vessel) => "Check {vessel.label}, on the board above it. You need to know what each tank holds, and how much room it has."
    :couple(end, valve) =>
      "Move the {end.label} to {valve.label}. {reason_to_couple(end, valve, stage)}"
    :uncouple(end, _) => "Hang the {end.label} on its stand, out of the way."
    :open_valve(valve) => "Open {valve.label}. Its handle turns green, in line with the pipe."
    :close_valve(valve) => "Close {valve.label}. {reason_to_close(valve, stage, exercise)}"
    :open_vent(vessel) =>
      "Open {vessel.label}'s vent, on top. A tank has to breathe as its level changes."
    :close_vent(vessel) => "Close {vessel.label}'s vent, to keep air and flies out."
    :turn(:tank) => "The {wine} is next out. Turn the lever to the tank now!"
    :turn(:drain) => "What's next out isn't your {wine}. Turn the lever to the drain now!"
    :start_pump | :nudge => "Start the pump, and watch the sight glass."
    :stop_pump => "Stop the pump. {reason_to_stop(stage, exercise)}"
    :sweep => panic("the coach never advises sweeping")
    :finish => "Everything is closed. Finish the job, and see how it went."
  }
}

fn out_of_water(first: Move?) -> Text {
  start = match first {
    some(:close_valve(valve)) => "Close {valve.label}, which has no hose on it! Then go"
    some(_) => "Stop the pump. Then go"
    none => "Go"
  }

  "The water has run out, and this job needs more. "
    + "{start} back by Undo, to before it was wasted, or Start over."
}

fn reason_to_couple(end: End, valve: Valve, stage: Stage) -> Str {
  if end == :outlet { return "That tank has the most room for this wine." }
  if valve == :water {
    return "Drag its end there, or click it and then the ring under the valve."
  }

  if stage == :push { return "Its sediment can push the last of the wine through." }
  if valve.tap == :racking {
    "It draws from above the sediment."
  } else {
    "The wine is below the racking valve."
  }
}

fn reason_to_close(valve: Valve, stage: Stage, exercise: Exercise) -> Str {
  if not exercise.setup.has_hose_on(valve) { return "There's no hose on it!" }
  if stage == :close { "Leave nothing open behind you." } else { "Its hose is about to come off." }
}

fn reason_to_stop(stage: Stage, exercise: Exercise) -> Text {
  if stage == :close { return "There's no wine left to move." }
  if exercise.setup.receiving() is some(valve) and exercise.cellar.tank(valve.vessel).room() == 0 {
    return "{valve.vessel.label} is full!"
  }

  if stage == :push { return "The rest of the wine is in the hoses." }
  if stage == :rack and exercise.setup.intake == :water {
    "The line is running clear."
  } else {
    "There's something to do first."
  }
}

fn warning_to_stop(exercise: Exercise) -> Text {
  wine = exercise.job.wine.label
  vessel = exercise.setup.intake?.vessel else panic("the warning is about the intake's tank")
  if vessel == exercise.job.source and exercise.cellar.next_drawn(exercise.setup) == :sediment {
    return "The sediment is nearly off. Be ready to stop the pump, since the last of the {wine} needs another rinse."
  }

  "Be ready to stop the pump, since a late stop would draw {wine} from {vessel.label} into an unrinsed line."
}

fn while_pumping(stage: Stage, exercise: Exercise) -> Text {
  wine = exercise.job.wine.label
  if stage == :rinse {
    return "Water is pushing out whatever was in the hoses. Let it run, since a rinse is {exercise.job.line_liters()} L in a row."
  }

  if exercise.setup.lever == :drain {
    return "The {wine} is on its way. Be ready to turn the lever to the tank when it's next out."
  }

  if stage == :push {
    return "The last of the {wine} is on its way. Be ready to turn the lever to the drain right behind it."
  }

  "The {wine} is going across. Speed up if you like, and keep an eye on both tanks' levels."
}
