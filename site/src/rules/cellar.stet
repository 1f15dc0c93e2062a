// Where every liter is, and the ways that one can move: by the pump, an open valve or a sweep.
import ./fitting { Valve, Vessel }
import ./hose { Hose, as_liters }
import ./liquid { Liquid, liters_of }
import ./setup { Setup, is_safe_to_pump }
import ./tank { Tank, one_if }

pub type Cellar {
  tanks: [Tank; 4],
  pub readonly intake: Hose,
  pub readonly outlet: Hose,
  pub readonly drain: List<Liquid> = [],
  pub readonly floor: List<Liquid> = [],
}

// What one stroke of the pump did. An overflow has the liter that went in, and the one pushed out.
pub type Stroke =
  | sucked_air
  | filled_hose
  | drained(Liquid)
  | spilled(Liquid)
  | entered(Vessel, Liquid)
  | overflowed(Vessel, Liquid, Liquid)

// The liter that came out of the outlet hose.
pub fn Stroke.leaving(self) -> Liquid? {
  match self {
    :sucked_air | :filled_hose => none
    :drained(liquid) | :spilled(liquid) | :entered(_, liquid) | :overflowed(_, liquid, _) => liquid
  }
}

// The tanks are in the order of Vessel.all.
pub fn Cellar.new(take tanks: [Tank; 4], take intake: Hose, take outlet: Hose) -> Cellar {
  Cellar { tanks, intake, outlet }
}

pub fn Cellar.tank(self, vessel: Vessel) -> read Tank { @tanks[Int(vessel)] }

// What's in both hoses, in the order that it will leave.
pub fn Cellar.line(self) -> List<Liquid> { @outlet.liters + @intake.liters }

// The liter that the pump would draw next.
pub fn Cellar.next_drawn(self, setup: Setup) -> Liquid? {
  valve = try setup.intake
  @tank(valve.vessel).next_at(valve.tap)
}

// Moves one liter into the intake hose, and so one out of the outlet hose if both are full.
pub fn Cellar.pump(edit self, setup: Setup) -> Stroke {
  proved require is_safe_to_pump(setup)
  claim every liquid: Liquid { total(self, liquid) == total(old self, liquid) }
  claim is_pumped(old self, setup, result, self)

  valve = setup.intake else return :sucked_air
  drawn = @draw(valve) else return :sucked_air
  @discharge(setup, @push_line(drawn) else return :filled_hose)
}

fn Cellar.draw(edit self, valve: Valve) -> Liquid? {
  claim every liquid: Liquid {
    total(self, liquid) + one_if(result, liquid) == total(old self, liquid)
  }

  @tanks[Int(valve.vessel)].draw(valve.tap)
}

fn Cellar.push_line(edit self, entering: Liquid) -> Liquid? {
  claim every liquid: Liquid {
    total(self, liquid) + one_if(result, liquid)
      == total(old self, liquid) + one_if(entering, liquid)
  }

  @outlet.pass(try @intake.pass(entering))
}

fn Cellar.discharge(edit self, setup: Setup, arriving: Liquid) -> Stroke {
  claim every liquid: Liquid {
    total(self, liquid) == total(old self, liquid) + one_if(arriving, liquid)
  }

  if setup.lever == :drain {
    @drain.push(arriving)
    return :drained(arriving)
  }

  valve = setup.outlet else {
    @floor.push(arriving)
    return :spilled(arriving)
  }

  overflow = @tanks[Int(valve.vessel)].fill(arriving) else return :entered(valve.vessel, arriving)
  @floor.push(overflow)
  :overflowed(valve.vessel, arriving, overflow)
}

// The liter that's about to run out of this valve, if it's open with no hose on it.
pub fn Cellar.leaking(self, setup: Setup, valve: Valve) -> Liquid? {
  if not setup.is_open(valve) or setup.has_hose_on(valve) { return none }
  @tank(valve.vessel).next_at(valve.tap)
}

pub fn Cellar.leak(edit self, setup: Setup, valve: Valve) -> Liquid? {
  claim every liquid: Liquid { total(self, liquid) == total(old self, liquid) }
  claim result == if is_bare_and_open(setup, valve) { within_reach(old self, valve) } else { none }
  claim if result is some(liquid) {
    is_poured(old self, valve, liquid, self)
  } else {
    identical(self, old self)
  }

  if @leaking(setup, valve) is none { return none }
  liquid = try @draw(valve)
  @floor.push(liquid)
  liquid
}

pub fn Cellar.sweep(edit self) {
  claim every liquid: Liquid { total(self, liquid) == total(old self, liquid) }
  claim is_swept(old self, self)

  @drain.extend(@floor)
  @floor.clear()
}

// The liters of a liquid in the whole cellar.
pub spec fn total(cellar: Cellar, liquid: Liquid) -> Int {
  in_tanks = cellar.tank(:tub).amount(liquid)
    + cellar.tank(:one).amount(liquid)
    + cellar.tank(:two).amount(liquid)
    + cellar.tank(:three).amount(liquid)
  in_hoses = liters_of(liquid, cellar.intake.liters) + liters_of(liquid, cellar.outlet.liters)
  in_tanks + in_hoses + liters_of(liquid, cellar.drain) + liters_of(liquid, cellar.floor)
}

// The liter that this valve would give, if there's a valve and it has one to give.
pub spec fn within_reach(cellar: Cellar, valve: Valve?) -> Liquid? {
  if valve is some(it) { cellar.tank(it.vessel).next_at(it.tap) } else { none }
}

pub spec fn is_bare_and_open(setup: Setup, valve: Valve) -> Bool {
  setup.open_valves.has(valve) and setup.intake != valve and setup.outlet != valve
}

// Whether the cellar changed by exactly one stroke of the pump, and this is a true report of it.
pub spec fn is_pumped(before: Cellar, setup: Setup, stroke: Stroke, after: Cellar) -> Bool {
  drawn = within_reach(before, setup.intake)

  // What's drawn joins the back of the line, and what leaves comes from its front.
  is_in_order = as_liters(stroke.leaving()) + after.outlet.liters + after.intake.liters
    == before.outlet.liters + before.intake.liters + as_liters(drawn)

  // It goes where the lever and the outlet hose lead.
  is_led = match stroke {
    :sucked_air => drawn is none
    :filled_hose => not are_hoses_full(before)
    :drained(_) => setup.lever == :drain
    :spilled(_) => setup.lever == :tank and setup.outlet is none
    :entered(vessel, _) => setup.lever == :tank and setup.outlet?.vessel == vessel
    :overflowed(vessel, _, _) =>
      setup.lever == :tank and setup.outlet?.vessel == vessel and after.tank(vessel).room() == 0
  }

  // A tank loses only what's drawn from it or overflows, and gains only what's sent to it.
  are_tanks_right = every vessel: Vessel {
    every liquid: Liquid {
      taken = if setup.intake?.vessel == vessel { one_if(drawn, liquid) } else { 0 }
      after.tank(vessel).amount(liquid) + taken + one_if(pushed_out_of(stroke, vessel), liquid)
        == before.tank(vessel).amount(liquid) + one_if(sent_to_tank(stroke, vessel), liquid)
    }
  }

  (stroke == :sucked_air) == (drawn is none)
    and is_in_order
    and is_led
    and are_tanks_right
    and after.drain == before.drain + as_liters(sent_to_drain(stroke))
    and after.floor == before.floor + as_liters(sent_to_floor(stroke))
}

// Whether this liter went from the valve's tank to the floor, and nothing else moved.
pub spec fn is_poured(before: Cellar, valve: Valve, poured: Liquid, after: Cellar) -> Bool {
  are_tanks_right = every vessel: Vessel {
    every liquid: Liquid {
      taken = if vessel == valve.vessel { one_if(poured, liquid) } else { 0 }
      after.tank(vessel).amount(liquid) + taken == before.tank(vessel).amount(liquid)
    }
  }

  are_tanks_right
    and after.floor == before.floor + [poured]
    and after.drain == before.drain
    and identical(after.intake, before.intake)
    and identical(after.outlet, before.outlet)
}

// Whether all that was on the floor went into the drain, and nothing else moved.
pub spec fn is_swept(before: Cellar, after: Cellar) -> Bool {
  after.floor.is_empty()
    and after.drain == before.drain + before.floor
    and identical(after.tanks, before.tanks)
    and identical(after.intake, before.intake)
    and identical(after.outlet, before.outlet)
}

spec fn are_hoses_full(cellar: Cellar) -> Bool {
  cellar.intake.liters.size == cellar.intake.capacity
    and cellar.outlet.liters.size == cellar.outlet.capacity
}

spec fn pushed_out_of(stroke: Stroke, vessel: Vessel) -> Liquid? {
  if stroke is :overflowed(it, _, liquid) and it == vessel { liquid } else { none }
}

pub spec fn sent_to_drain(stroke: Stroke) -> Liquid? {
  if stroke is :drained(liquid) { liquid } else { none }
}

pub spec fn sent_to_tank(stroke: Stroke, vessel: Vessel) -> Liquid? {
  match stroke {
    :entered(it, liquid) | :overflowed(it, liquid, _) if it == vessel => liquid
    else => none
  }
}

pub spec fn sent_to_floor(stroke: Stroke) -> Liquid? {
  match stroke {
    :spilled(liquid) | :overflowed(_, _, liquid) => liquid
    else => none
  }
}
