// The rules of any job, whether it's one of four_jobs.stet's or an own job.
import ./cellar { Cellar }
import ./fitting { Lever, Valve, Vessel }
import ./liquid { Liquid }

// A wine to move, and the cellar as the last shift left it. Every valve and vent starts closed.
pub data Job {
  key id: Text,
  title: Text,
  brief: Text,
  wine: Liquid,
  source: Vessel,
  cellar: Cellar,
  outlet: Valve? = none,
  lever: Lever = :drain,
  has_clear_hoses: Bool = true,
}
  where wine.is_wine
    and cellar.drain.is_empty()
    and cellar.floor.is_empty()
    and is_in_place(wine, source, cellar)

// The wine starts on top in its source, and elsewhere only in tanks that are kept for it.
fn is_in_place(wine: Liquid, source: Vessel, cellar: Cellar) -> Bool {
  cellar.tank(source).liters.last() == wine
    and not cellar.intake.liters.has(wine)
    and not cellar.outlet.liters.has(wine)
    and Vessel.all.all(
      vessel => cellar.tank(vessel).amount(wine) == 0 or cellar.tank(vessel).liters.last() == wine
    )
}

// The liters of wine that there are to move.
pub fn Job.batch(self) -> Size {
  claim result == @cellar.tank(@source).liters.count(liquid => liquid == @wine)

  @cellar.tank(@source).amount(@wine)
}

// What the two hoses hold between them, which is also the water in a row that rinses them.
pub fn Job.line_liters(self) -> Int { @cellar.intake.capacity + @cellar.outlet.capacity }

// The tank that this liquid starts in, if it's one of the cellar's wines. What the last job left
// in the hoses has no home, and belongs down the drain.
pub fn Job.home_of(self, liquid: Liquid) -> Vessel? {
  if not liquid.is_wine { return none }
  if liquid == @wine { return @source }
  Vessel.all.first_where(vessel => @cellar.tank(vessel).amount(liquid) > 0)
}

// Whether this is "a tank's wine": any that began in a tank, as against what the last job left in
// the hoses.
pub fn Job.is_tank_wine(self, liquid: Liquid) -> Bool {
  claim result
    == (liquid != :water
      and liquid != :sediment
      and any vessel: Vessel { @cellar.tank(vessel).liters.has(liquid) })

  @home_of(liquid) is not none
}

// What a tank is kept for. An empty one is there for this job's wine, unless it's the tub.
pub fn Job.meant_for(self, vessel: Vessel) -> Liquid {
  @cellar.tank(vessel).liters.last() else if vessel == :tub { :water } else { @wine }
}

// Whether this liquid can go into this tank without spoiling what the tank is kept for.
pub fn Job.belongs_in(self, vessel: Vessel, liquid: Liquid) -> Bool {
  spec began_with = @cellar.tank(vessel).liters
  claim result
    == if began_with.is_empty() {
      liquid == if vessel == :tub { :water } else { @wine }
    } else {
      liquid == began_with[began_with.size - 1] or (liquid == :sediment and vessel == @source)
    }

  // Water never belongs in a tank of wine, nor one wine in another's.
  claim if result and liquid != :sediment and began_with.any(it => it.is_wine) {
    began_with.has(liquid)
  }

  // Nor does wine belong in a tub that began with none, even if that has no water.
  claim if result and vessel == :tub and liquid.is_wine { began_with.has(liquid) }

  liquid == @meant_for(vessel) or (liquid == :sediment and vessel == @source)
}

// The tanks that may take the wine, whether or not they have room for it.
pub fn Job.receivers(self) -> List<Vessel> {
  claim every vessel: Vessel {
    began_with = @cellar.tank(vessel).liters
    is_empty_tank = vessel != :tub and began_with.is_empty()
    result.has(vessel) == (vessel != @source and (is_empty_tank or began_with.has(@wine)))
  }

  Vessel.all.filter(vessel => vessel != @source and @meant_for(vessel) == @wine)
}

// Whether it's a mistake to send the wine here. A tank that's too small is wrong only if another
// had room for all of it.
pub fn Job.is_wrong_tank(self, vessel: Vessel) -> Bool {
  big_enough = @receivers().filter(it => @cellar.tank(it).room() >= @batch())
  not @receivers().has(vessel) or (not big_enough.is_empty() and not big_enough.has(vessel))
}
