import ./cellar { Cellar }
import ./fitting { Lever, Valve, Vessel }
import ./hose { Hose }
import ./liquid { Liquid, volume }
import ./tank { Tank, heel, tub_capacity }

// The hoses of the four jobs.
const intake_liters = 12
const outlet_liters = 16

// A wine to move, and the cellar as the last shift left it. Every valve and vent starts closed.
pub data Job {
  key id: Text,
  title: Text,
  brief: Text,
  wine: Liquid,
  source: Vessel,
  cellar: Cellar,
  outlet: Valve? = none,
  lever: Lever = :drain,
  has_clear_hoses: Bool = true,
}
  where wine.is_wine
    and cellar.drain.is_empty()
    and cellar.floor.is_empty()
    and is_in_place(wine, source, cellar)

// The wine starts on top in its source, and elsewhere only in tanks that are kept for it.
fn is_in_place(wine: Liquid, source: Vessel, cellar: Cellar) -> Bool {
  cellar.tank(source).liters.last() == wine
    and not cellar.intake.liters.has(wine)
    and not cellar.outlet.liters.has(wine)
    and Vessel.all.all(
      vessel => cellar.tank(vessel).amount(wine) == 0 or cellar.tank(vessel).liters.last() == wine
    )
}

// The liters of wine that there are to move.
pub fn Job.batch(self) -> Size {
  claim result == @cellar.tank(@source).liters.count(liquid => liquid == @wine)

  @cellar.tank(@source).amount(@wine)
}

// What the two hoses hold between them, which is also the water in a row that rinses them.
pub fn Job.line_liters(self) -> Int { @cellar.intake.capacity + @cellar.outlet.capacity }

// The tank that this liquid starts in, if it's one of the cellar's wines. What the last job left
// in the hoses has no home, and belongs down the drain.
pub fn Job.home_of(self, liquid: Liquid) -> Vessel? {
  if not liquid.is_wine { return none }
  if liquid == @wine { return @source }
  Vessel.all.first_where(vessel => @cellar.tank(vessel).amount(liquid) > 0)
}

// Whether this is "a tank's wine": any that began in a tank, as against what the last job left in
// the hoses.
pub fn Job.is_tank_wine(self, liquid: Liquid) -> Bool {
  claim result
    == (liquid != :water
      and liquid != :sediment
      and any vessel: Vessel { @cellar.tank(vessel).liters.has(liquid) })

  @home_of(liquid) is not none
}

// What a tank is kept for. An empty one is there for this job's wine, unless it's the tub.
pub fn Job.meant_for(self, vessel: Vessel) -> Liquid {
  @cellar.tank(vessel).liters.last() else if vessel == :tub { :water } else { @wine }
}

// Whether this liquid can go into this tank without spoiling what the tank is kept for.
pub fn Job.belongs_in(self, vessel: Vessel, liquid: Liquid) -> Bool {
  spec began_with = @cellar.tank(vessel).liters
  claim result
    == if began_with.is_empty() {
      liquid == if vessel == :tub { :water } else { @wine }
    } else {
      liquid == began_with[began_with.size - 1] or (liquid == :sediment and vessel == @source)
    }

  // Water never belongs in a tank of wine, nor one wine in another's.
  claim if result and liquid != :sediment and began_with.any(it => it.is_wine) {
    began_with.has(liquid)
  }

  // Nor does wine belong in a tub that began with none, even if that has no water.
  claim if result and vessel == :tub and liquid.is_wine { began_with.has(liquid) }

  liquid == @meant_for(vessel) or (liquid == :sediment and vessel == @source)
}

// The tanks that may take the wine, whether or not they have room for it.
pub fn Job.receivers(self) -> List<Vessel> {
  claim every vessel: Vessel {
    began_with = @cellar.tank(vessel).liters
    is_empty_tank = vessel != :tub and began_with.is_empty()
    result.has(vessel) == (vessel != @source and (is_empty_tank or began_with.has(@wine)))
  }

  Vessel.all.filter(vessel => vessel != @source and @meant_for(vessel) == @wine)
}

// Whether it's a mistake to send the wine here. A tank that's too small is wrong only if another
// had room for all of it.
pub fn Job.is_wrong_tank(self, vessel: Vessel) -> Bool {
  big_enough = @receivers().filter(it => @cellar.tank(it).room() >= @batch())
  not @receivers().has(vessel) or (not big_enough.is_empty() and not big_enough.has(vessel))
}

pub const jobs: List<Job> = [first_racking(), tight_fit(), deep_sediment(), night_shift()]

pub fn Job.next(self) -> Job? {
  at = try jobs.find_where(job => job.id == @id)
  jobs.get(at + 1)
}

pub fn first_racking() -> Job {
  Job {
    id: "first-racking",
    title: "First racking",
    brief: "Move the Pinot Noir in Tank 1 off its sediment and into an empty tank. "
      + "Yesterday's rosé is still in the hoses.",
    wine: :pinot,
    source: :one,
    cellar: Cellar(
      [
        tub(),
        tank(300, [(:sediment, heel), (:pinot, 200)]),
        tank(260, []),
        tank(340, [(:chardonnay, 290)]),
      ],
      hose([(:rose, intake_liters)]),
      hose([(:rose, outlet_liters)]),
    ),
  }
}

pub fn tight_fit() -> Job {
  Job {
    id: "tight-fit",
    title: "A tight fit",
    brief: "Rack the Chardonnay out of Tank 2. The biggest tank may not have the most room, "
      + "and water in the sight glass doesn't mean water all the way back.",
    wine: :chardonnay,
    source: :two,
    cellar: Cellar(
      [
        tub(),
        tank(400, [(:chardonnay, 230)]),
        tank(300, [(:sediment, heel), (:chardonnay, 240)]),
        tank(250, []),
      ],
      hose([(:water, 3), (:syrah, 9)]),
      hose([(:water, outlet_liters)]),
    ),
  }
}

pub fn deep_sediment() -> Job {
  Job {
    id: "deep-sediment",
    title: "Deep sediment",
    brief: "Rack the Syrah out of Tank 3. Its sediment lies higher than the racking valve, "
      + "so some will follow the wine down the line. The hoses are dry and dusty.",
    wine: :syrah,
    source: :three,
    cellar: Cellar(
      [
        tub(),
        tank(280, []),
        tank(360, [(:rose, 150)]),
        tank(340, [(:sediment, 64), (:syrah, 220)]),
      ],
      Hose.dry(intake_liters),
      Hose.dry(outlet_liters),
    ),
  }
}

pub fn night_shift() -> Job {
  Job {
    id: "night-shift",
    title: "The night shift",
    brief: "Rack the Pinot Noir out of Tank 2. No one tank will hold it all. The hoses are black "
      + "rubber, so trust the sight glass, and don't trust how the last shift left things.",
    wine: :pinot,
    source: :two,
    cellar: Cellar(
      [
        tub(),
        tank(320, [(:pinot, 180)]),
        tank(380, [(:sediment, 38), (:pinot, 300)]),
        tank(200, []),
      ],
      hose([(:sediment, 5), (:syrah, 7)]),
      hose([(:water, 7), (:syrah, 9)]),
    ),
    outlet: :bottom_1,
    lever: :tank,
    has_clear_hoses: false,
  }
}

fn tub() -> Tank { tank(tub_capacity, [(:water, 240)]) }

fn tank(capacity: Size, parts: [(Liquid, Size)]) -> Tank { Tank(capacity, volume(parts)) }

fn hose(parts: [(Liquid, Size)]) -> Hose { Hose.full_of(volume(parts)) }
