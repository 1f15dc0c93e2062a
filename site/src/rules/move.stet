import ./fitting { End, Lever, Valve, Vessel }

// Everything that the learner can do.
pub type Move =
  | check(Vessel)
  | couple(End, Valve)
  | uncouple(End, Valve)
  | open_valve(Valve)
  | close_valve(Valve)
  | open_vent(Vessel)
  | close_vent(Vessel)
  | turn(Lever)
  | start_pump
  | stop_pump
  | nudge
  | sweep
  | finish

// A line of the log: a move, and what the pump did between it and the next.
pub data Step { move: Move, pumped: Int = 0, ran_dry: Bool = false }

pub fn Move.in_words(self) -> Text {
  match self {
    :check(vessel) => "Checked {vessel.label}"
    :couple(end, valve) => "Coupled the {end.label} to {valve.label}"
    :uncouple(end, valve) => "Took the {end.label} off {valve.label}"
    :open_valve(valve) => "Opened {valve.label}"
    :close_valve(valve) => "Closed {valve.label}"
    :open_vent(vessel) => "Opened {vessel.label}'s vent"
    :close_vent(vessel) => "Closed {vessel.label}'s vent"
    :turn(lever) => "Turned the lever to the {lever.name}"
    :start_pump => "Started the pump"
    :stop_pump => "Stopped the pump"
    :nudge => "Pumped a liter at a time"
    :sweep => "Swept the floor"
    :finish => "Finished the job"
  }
}
