import ./fitting { End, Lever, Valve, Vessel }
import ./move { Move }

// How the hoses, valves and vents are set. There's no liquid here, so no change to it can lose any.
pub data Setup {
  intake: Valve? = none,
  outlet: Valve? = none,
  lever: Lever = :drain,
  open_valves: Set<Valve> = Set(),
  open_vents: Set<Vessel> = Set(),
}

// A reason that the pump must not turn. The end says which side of the pump it's on.
pub type Hazard = closed_valve(End, Valve) | closed_vent(End, Vessel)

pub fn Setup.coupling(self, end: End) -> Valve? {
  match end {
    :intake => @intake
    :outlet => @outlet
  }
}

pub fn Setup.has_hose_on(self, valve: Valve) -> Bool { @intake == valve or @outlet == valve }

pub fn Setup.is_open(self, valve: Valve) -> Bool { @open_valves.has(valve) }

pub fn Setup.is_vented(self, vessel: Vessel) -> Bool { vessel == :tub or @open_vents.has(vessel) }

// Makes the part of a move that's done by hand on a hose, a valve, a vent or the lever.
pub fn Setup.apply(edit self, move: Move) {
  claim is_applied(move, old self, self)

  match move {
    :couple(:intake, valve) => @intake = valve
    :couple(:outlet, valve) => @outlet = valve
    :uncouple(:intake, _) => @intake = none
    :uncouple(:outlet, _) => @outlet = none
    :open_valve(valve) => _ = @open_valves.add(valve)
    :close_valve(valve) => _ = @open_valves.swap_remove(valve)
    :open_vent(vessel) => _ = @open_vents.add(vessel)
    :close_vent(vessel) => _ = @open_vents.swap_remove(vessel)
    :turn(lever) => @lever = lever
    :check(_) | :start_pump | :stop_pump | :nudge | :sweep | :finish => {}
  }
}

// The valve that the pump pushes into. There's none while the lever is on the drain.
pub fn Setup.receiving(self) -> Valve? {
  if @lever == :tank { @outlet } else { none }
}

pub fn Setup.hazard(self) -> Hazard? {
  claim (result is none) == is_safe_to_pump(self)

  // The explanation is true: what it names is closed, and is in the pump's way.
  claim match result {
    some(:closed_valve(end, valve)) =>
      is_in_the_way(self, end, valve) and not @open_valves.has(valve)
    some(:closed_vent(end, vessel)) => vessel != :tub
      and not @open_vents.has(vessel)
      and any valve: Valve { valve.vessel == vessel and is_in_the_way(self, end, valve) }
    none => true
  }

  if @hazard_at(:intake, @intake) is some(hazard) { return hazard }
  @hazard_at(:outlet, @receiving())
}

fn Setup.hazard_at(self, end: End, coupling: Valve?) -> Hazard? {
  valve = try coupling
  if not @is_open(valve) { return :closed_valve(end, valve) }
  if not @is_vented(valve.vessel) { return :closed_vent(end, valve.vessel) }
  none
}

// Every valve that the pump pulls on or pushes against is open, and its tank can breathe.
pub spec fn is_safe_to_pump(setup: Setup) -> Bool {
  every valve: Valve {
    if setup.intake == valve or (setup.outlet == valve and setup.lever == :tank) {
      setup.open_valves.has(valve) and (valve == :water or setup.open_vents.has(valve.vessel))
    }
  }
}

// Whether the pump pulls on this valve or pushes against it, through this hose.
spec fn is_in_the_way(setup: Setup, end: End, valve: Valve) -> Bool {
  match end {
    :intake => setup.intake == valve
    :outlet => setup.outlet == valve and setup.lever == :tank
  }
}

// What the move names is set as it says, and everything else is as it was.
pub spec fn is_applied(move: Move, before: Setup, after: Setup) -> Bool {
  are_valves_set = every valve: Valve {
    after.open_valves.has(valve)
      == (move == :open_valve(valve)
        or (before.open_valves.has(valve) and move != :close_valve(valve)))
  }

  are_vents_set = every vessel: Vessel {
    after.open_vents.has(vessel)
      == (move == :open_vent(vessel)
        or (before.open_vents.has(vessel) and move != :close_vent(vessel)))
  }

  are_valves_set
    and are_vents_set
    and after.intake == coupling_after(move, :intake, before.intake)
    and after.outlet == coupling_after(move, :outlet, before.outlet)
    and after.lever == if move is :turn(lever) { lever } else { before.lever }
}

spec fn coupling_after(move: Move, end: End, before: Valve?) -> Valve? {
  match move {
    :couple(moved, valve) if moved == end => valve
    :uncouple(moved, _) if moved == end => none
    else => before
  }
}
