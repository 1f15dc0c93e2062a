// The names of the things in the cellar that can be coupled, opened or turned.
import ./tank { Tap }

// The tub of rinse water counts as a tank, though it has no lid and so no vent to forget.
pub table Vessel | label: Str {
  tub            | "the water tub"
  one            | "Tank 1"
  two            | "Tank 2"
  three          | "Tank 3"
}

pub const steel_tanks: [Vessel; 3] = [:one, :two, :three]

// Each valve has a coupling for one hose.
pub table Valve | vessel: Vessel | tap: Tap | label: Str {
  water         | :tub           | :bottom  | "the water valve"
  bottom_1      | :one           | :bottom  | "Tank 1's bottom valve"
  racking_1     | :one           | :racking | "Tank 1's racking valve"
  bottom_2      | :two           | :bottom  | "Tank 2's bottom valve"
  racking_2     | :two           | :racking | "Tank 2's racking valve"
  bottom_3      | :three         | :bottom  | "Tank 3's bottom valve"
  racking_3     | :three         | :racking | "Tank 3's racking valve"
}

// The tub has no racking valve.
pub fn valve_of(vessel: Vessel, tap: Tap) -> Valve? {
  Valve.all.first_where(valve => valve.vessel == vessel and valve.tap == tap)
}

// The free end of each hose. Their other ends stay on the pump, so neither can run backward.
pub table End | label: Str {
  intake      | "intake hose"
  outlet      | "outlet hose"
}

// The outlet hose ends in a sight glass and a three-way valve, which this lever turns.
pub type Lever = drain | tank
