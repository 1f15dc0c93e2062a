import ./fitting { End, Lever, Valve, Vessel }
import ./move { Move }

// How the hoses, valves and vents are set. There's no liquid here, so no change to it can lose any.
pub data Setup {
  intake: Valve? = none,
  outlet: Valve? = none,
  lever: Lever = :drain,
  open_valves: Set<Valve> = Set(),
  open_vents: Set<Vessel> = Set(),
}

// A reason that the pump must not turn. The end says which side of the pump it's on.
pub type Hazard = closed_valve(End, Valve) | closed_vent(End, Vessel)

pub fn Setup.coupling(self, end: End) -> Valve? {
  match end {
    :intake => @intake
    :outlet => @outlet
  }
}

pub fn Setup.has_hose_on(self, valve: Valve) -> Bool { @intake == valve or @outlet == valve }

pub fn Setup.is_open(self, valve: Valve) -> Bool { @open_valves.has(valve) }

pub fn Setup.is_vented(self, vessel: Vessel) -> Bool { vessel == :tub or @open_vents.has(vessel) }

// Makes the part of a move that's done by hand on a hose, a valve, a vent or the lever.
pub fn Setup.apply(edit self, move: Move) {
  match move {
    :couple(:intake, valve) => @intake = valve
    :couple(:outlet, valve) => @outlet = valve
    :uncouple(:intake, _) => @intake = none
    :uncouple(:outlet, _) => @outlet = none
    :open_valve(valve) => _ = @open_valves.add(valve)
    :close_valve(valve) => _ = @open_valves.swap_remove(valve)
    :open_vent(vessel) => _ = @open_vents.add(vessel)
    :close_vent(vessel) => _ = @open_vents.swap_remove(vessel)
    :turn(lever) => @lever = lever
    :check(_) | :start_pump | :stop_pump | :nudge | :finish => {}
  }
}

// The valve that the pump pushes into. There's none while the lever is on the drain.
pub fn Setup.receiving(self) -> Valve? {
  if @lever == :tank { @outlet } else { none }
}

pub fn Setup.hazard(self) -> Hazard? {
  claim (result is none) == is_safe_to_pump(self)

  // The explanation is true: what it names is closed, and is in the pump's way.
  claim match result {
    some(:closed_valve(end, valve)) => @coupling(end) == valve and not @open_valves.has(valve)
    some(:closed_vent(end, vessel)) => @coupling(end)?.vessel == vessel and not @is_vented(vessel)
    none => true
  }

  if @hazard_at(:intake, @intake) is some(hazard) { return hazard }
  @hazard_at(:outlet, @receiving())
}

fn Setup.hazard_at(self, end: End, coupling: Valve?) -> Hazard? {
  valve = try coupling
  if not @is_open(valve) { return :closed_valve(end, valve) }
  if not @is_vented(valve.vessel) { return :closed_vent(end, valve.vessel) }
  none
}

// Every valve that the pump pulls on or pushes against is open, and its tank can breathe.
pub spec fn is_safe_to_pump(setup: Setup) -> Bool {
  every valve: Valve {
    if setup.intake == valve or (setup.outlet == valve and setup.lever == :tank) {
      setup.open_valves.has(valve) and (valve == :water or setup.open_vents.has(valve.vessel))
    }
  }
}
