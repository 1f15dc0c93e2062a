// Where every liter is, and the two ways that one can move: by the pump, or out of an open valve.
import ./fitting { Valve, Vessel }
import ./hose { Hose, as_liters }
import ./liquid { Liquid, liters_of }
import ./setup { Setup, is_safe_to_pump }
import ./tank { Tank, one_if }

pub type Cellar {
  tanks: [Tank; 4],
  pub readonly intake: Hose,
  pub readonly outlet: Hose,
  pub readonly drain: List<Liquid> = [],
  pub readonly floor: List<Liquid> = [],
}

// What one stroke of the pump did. An overflow has the liter that went in, and the one pushed out.
pub type Stroke =
  | sucked_air
  | filled_hose
  | drained(Liquid)
  | spilled(Liquid)
  | entered(Vessel, Liquid)
  | overflowed(Vessel, Liquid, Liquid)

// The liter that came out of the outlet hose.
pub fn Stroke.leaving(self) -> Liquid? {
  match self {
    :sucked_air | :filled_hose => none
    :drained(liquid) | :spilled(liquid) | :entered(_, liquid) | :overflowed(_, liquid, _) => liquid
  }
}

// The tanks are in the order of Vessel.all.
pub fn Cellar.new(take tanks: [Tank; 4], take intake: Hose, take outlet: Hose) -> Cellar {
  Cellar { tanks, intake, outlet }
}

pub fn Cellar.tank(self, vessel: Vessel) -> read Tank { @tanks[Int(vessel)] }

// What's in both hoses, in the order that it will leave.
pub fn Cellar.line(self) -> List<Liquid> { @outlet.liters + @intake.liters }

// The liter that the pump would draw next.
pub fn Cellar.next_drawn(self, setup: Setup) -> Liquid? {
  valve = try setup.intake
  @tank(valve.vessel).next_at(valve.tap)
}

// Moves one liter into the intake hose, and so one out of the outlet hose if both are full.
pub fn Cellar.pump(edit self, setup: Setup) -> Stroke {
  proved require is_safe_to_pump(setup)
  claim every liquid: Liquid { total(self, liquid) == total(old self, liquid) }

  // What's drawn joins the back of the line, and what leaves comes from its front.
  claim as_liters(result.leaving()) + @outlet.liters + @intake.liters
    == old @outlet.liters + old @intake.liters + as_liters((old self).next_drawn(setup))
  claim (result == :sucked_air) == ((old self).next_drawn(setup) is none)
  claim @drain == old @drain + as_liters(sent_to_drain(result))
  claim @floor == old @floor + as_liters(sent_to_floor(result))

  // A tank gains only the liter that's reported, and only if the lever and the hose lead there.
  claim every vessel: Vessel {
    every liquid: Liquid {
      @tank(vessel).amount(liquid)
        <= old @tank(vessel).amount(liquid) + one_if(sent_to_tank(result, vessel), liquid)
    }
  }

  claim if result is :entered(vessel, _) | :overflowed(vessel, _, _) {
    setup.lever == :tank and setup.outlet?.vessel == vessel
  }

  valve = setup.intake else return :sucked_air
  drawn = @draw(valve) else return :sucked_air
  @discharge(setup, @push_line(drawn) else return :filled_hose)
}

fn Cellar.draw(edit self, valve: Valve) -> Liquid? {
  claim every liquid: Liquid {
    total(self, liquid) + one_if(result, liquid) == total(old self, liquid)
  }

  @tanks[Int(valve.vessel)].draw(valve.tap)
}

fn Cellar.push_line(edit self, entering: Liquid) -> Liquid? {
  claim every liquid: Liquid {
    total(self, liquid) + one_if(result, liquid)
      == total(old self, liquid) + one_if(entering, liquid)
  }

  @outlet.pass(try @intake.pass(entering))
}

fn Cellar.discharge(edit self, setup: Setup, arriving: Liquid) -> Stroke {
  claim every liquid: Liquid {
    total(self, liquid) == total(old self, liquid) + one_if(arriving, liquid)
  }

  if setup.lever == :drain {
    @drain.push(arriving)
    return :drained(arriving)
  }

  valve = setup.outlet else {
    @floor.push(arriving)
    return :spilled(arriving)
  }

  overflow = @tanks[Int(valve.vessel)].fill(arriving) else return :entered(valve.vessel, arriving)
  @floor.push(overflow)
  :overflowed(valve.vessel, arriving, overflow)
}

// The liter that's about to run out of this valve, if it's open with no hose on it.
pub fn Cellar.leaking(self, setup: Setup, valve: Valve) -> Liquid? {
  if not setup.is_open(valve) or setup.has_hose_on(valve) { return none }
  @tank(valve.vessel).next_at(valve.tap)
}

pub fn Cellar.leak(edit self, setup: Setup, valve: Valve) -> Liquid? {
  claim every liquid: Liquid { total(self, liquid) == total(old self, liquid) }
  claim @floor == old @floor + as_liters(result) and @drain == old @drain
  claim identical(@intake, old @intake) and identical(@outlet, old @outlet)
  claim if not setup.open_valves.has(valve) { identical(self, old self) }
  claim every vessel: Vessel {
    every liquid: Liquid {
      @tank(vessel).amount(liquid) <= old @tank(vessel).amount(liquid)
    }
  }

  if @leaking(setup, valve) is none { return none }
  liquid = try @draw(valve)
  @floor.push(liquid)
  liquid
}

// The liters of a liquid in the whole cellar.
pub spec fn total(cellar: Cellar, liquid: Liquid) -> Int {
  in_tanks = cellar.tank(:tub).amount(liquid)
    + cellar.tank(:one).amount(liquid)
    + cellar.tank(:two).amount(liquid)
    + cellar.tank(:three).amount(liquid)
  in_hoses = liters_of(liquid, cellar.intake.liters) + liters_of(liquid, cellar.outlet.liters)
  in_tanks + in_hoses + liters_of(liquid, cellar.drain) + liters_of(liquid, cellar.floor)
}

spec fn sent_to_drain(stroke: Stroke) -> Liquid? {
  if stroke is :drained(liquid) { liquid } else { none }
}

spec fn sent_to_tank(stroke: Stroke, vessel: Vessel) -> Liquid? {
  match stroke {
    :entered(it, liquid) | :overflowed(it, liquid, _) if it == vessel => liquid
    else => none
  }
}

spec fn sent_to_floor(stroke: Stroke) -> Liquid? {
  match stroke {
    :spilled(liquid) | :overflowed(_, _, liquid) => liquid
    else => none
  }
}
