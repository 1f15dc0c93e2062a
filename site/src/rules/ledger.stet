// The debrief's account of where every liter was, and where it is now.
import ./cellar { Cellar, total }
import ./exercise { Exercise }
import ./fitting { Vessel }
import ./job { Job }
import ./liquid { Liquid, liters_of }

pub type Place = tank(Vessel) | hoses | drain | floor

const places: List<Place> = [
  :tank(:tub), :tank(:one), :tank(:two), :tank(:three), :hoses, :drain, :floor,
]

pub data LedgerRow { liquid: Liquid, place: Place, before: Int, after: Int }

fn amount(cellar: Cellar, place: Place, liquid: Liquid) -> Int {
  claim result == held_at(place, liquid, cellar)

  match place {
    :tank(vessel) => cellar.tank(vessel).amount(liquid)
    :hoses => liters_of(liquid, cellar.intake.liters) + liters_of(liquid, cellar.outlet.liters)
    :drain => liters_of(liquid, cellar.drain)
    :floor => liters_of(liquid, cellar.floor)
  }
}

// A row for each place that held this liquid at the start, or holds it now.
pub fn account_of(exercise: Exercise, liquid: Liquid) -> List<LedgerRow> {
  // Both columns add up to what the job began with.
  claim result.sum(row => row.before) == total(exercise.job.cellar, liquid)
  claim result.sum(row => row.after) == total(exercise.job.cellar, liquid)

  // Each row has its own place's liters, and each place that held any has just one row.
  claim every row in result {
    row.liquid == liquid
      and row.before == held_at(row.place, liquid, exercise.job.cellar)
      and row.after == held_at(row.place, liquid, exercise.cellar)
  }

  claim every place: Place {
    has_held =
      held_at(place, liquid, exercise.job.cellar) + held_at(place, liquid, exercise.cellar) > 0
    result.count(row => row.place == place) == if has_held { 1 } else { 0 }
  }

  (opening, closing) = (exercise.job.cellar, exercise.cellar)
  var rows = List<LedgerRow>()
  for at, place in places {
    invariant rows.sum(it => it.before) == places[..at].sum(it => amount(opening, it, liquid))
    invariant rows.sum(it => it.after) == places[..at].sum(it => amount(closing, it, liquid))
    invariant every row in rows {
      row.liquid == liquid
        and row.before == amount(opening, row.place, liquid)
        and row.after == amount(closing, row.place, liquid)
    }

    invariant every it: Place {
      has_held = amount(opening, it, liquid) + amount(closing, it, liquid) > 0
      rows.count(row => row.place == it)
        == if has_held { places[..at].count(done => done == it) } else { 0 }
    }

    (before, after) = (amount(opening, place, liquid), amount(closing, place, liquid))
    if before > 0 or after > 0 { rows.push(LedgerRow { liquid, place, before, after }) }
  }

  prove every it: Place { places.count(listed => listed == it) == 1 } by { is_listed_once(it) }
  proof places_hold_everything(opening, liquid)

  // The closing cellar has the same totals as the opening one, by the claim on Exercise.
  proof places_hold_everything(closing, liquid)
  rows
}

spec fn held_at(place: Place, liquid: Liquid, cellar: Cellar) -> Int {
  liters: [Liquid] = match place {
    :tank(vessel) => cellar.tank(vessel).liters
    :hoses => cellar.intake.liters + cellar.outlet.liters
    :drain => cellar.drain
    :floor => cellar.floor
  }

  liters.count(it => it == liquid)
}

proof fn is_listed_once(place: Place) { claim places.count(listed => listed == place) == 1 }

proof fn places_hold_everything(cellar: Cellar, liquid: Liquid) {
  claim places.sum(place => amount(cellar, place, liquid)) == total(cellar, liquid)
}

// Where the job's wine has got to.
pub table Fate | label: Str {
  racked       | "Racked"
  in_source    | "Still on its sediment"
  in_hoses     | "In the hoses"
  misplaced    | "In the wrong tank"
  drained      | "Down the drain"
  spilled      | "On the floor"
}

fn received(job: Job, cellar: Cellar) -> Int {
  claim result == held_by_receivers(job, cellar)

  prove every vessel: Vessel {
    (job.meant_for(vessel) == job.wine) == is_kept_for_wine(vessel, job)
  }

  job.receivers().sum(vessel => cellar.tank(vessel).amount(job.wine))
}

// How much less of the job's wine the receiving tanks hold than they began with. Those liters
// can't be told from the batch's, so they have a fate too.
pub fn liters_taken(exercise: Exercise) -> Int {
  claim result == max(0, -gain_of_receivers(exercise))

  max(0, received(exercise.job, exercise.job.cellar) - received(exercise.job, exercise.cellar))
}

pub fn liters_with(exercise: Exercise, fate: Fate) -> Int {
  claim result == match fate {
    :racked => max(0, gain_of_receivers(exercise))
    :in_source => wine_at(:tank(exercise.job.source), exercise)
    :in_hoses => wine_at(:hoses, exercise)
    :misplaced => held_by_others(exercise.job, exercise.cellar)
    :drained => wine_at(:drain, exercise)
    :spilled => wine_at(:floor, exercise)
  }

  (job, cellar) = (exercise.job, exercise.cellar)
  match fate {
    // Some of this wine may have been in those tanks already, so only their gain is counted.
    :racked => max(0, received(job, cellar) - received(job, job.cellar))
    :in_source => amount(cellar, :tank(job.source), job.wine)
    :in_hoses => amount(cellar, :hoses, job.wine)
    :misplaced => Vessel.all.sum(vessel => {
      if job.belongs_in(vessel, job.wine) { 0 } else { cellar.tank(vessel).amount(job.wine) }
    })
    :drained => amount(cellar, :drain, job.wine)
    :spilled => amount(cellar, :floor, job.wine)
  }
}

// The bar shows every liter of the batch once, and otherwise only what the debrief says was taken.
pub proof fn fates_add_up(exercise: Exercise) {
  claim Fate.all.sum(fate => liters_with(exercise, fate))
    == exercise.job.batch() + liters_taken(exercise)
  claim if exercise.job.batch() > 0
      and every fate: Fate { fate == :racked or liters_with(exercise, fate) == 0 } {
    liters_with(exercise, :racked) == exercise.job.batch()
  }

  (job, cellar) = (exercise.job, exercise.cellar)
  prove total(cellar, job.wine) == total(job.cellar, job.wine)
  splits_by_fate(job, cellar)
  splits_by_fate(job, job.cellar)
  prove held_by_others(job, job.cellar) == 0
  prove held_at(:hoses, job.wine, job.cellar) == 0
  prove Fate.all.sum(fate => liters_with(exercise, fate))
    == liters_with(exercise, :racked)
      + liters_with(exercise, :in_source)
      + liters_with(exercise, :in_hoses)
      + liters_with(exercise, :misplaced)
      + liters_with(exercise, :drained)
      + liters_with(exercise, :spilled)
}

proof fn splits_by_fate(job: Job, cellar: Cellar) {
  claim total(cellar, job.wine)
    == held_by_receivers(job, cellar)
      + held_by_others(job, cellar)
      + held_at(:tank(job.source), job.wine, cellar)
      + held_at(:hoses, job.wine, cellar)
      + held_at(:drain, job.wine, cellar)
      + held_at(:floor, job.wine, cellar)

  prove is_kept_for_wine(job.source, job)
}

spec fn held_by_others(job: Job, cellar: Cellar) -> Int {
  Vessel.all.sum(vessel => if is_kept_for_wine(vessel, job) {
    0
  } else {
    held_at(:tank(vessel), job.wine, cellar)
  })
}

spec fn wine_at(place: Place, exercise: Exercise) -> Int {
  held_at(place, exercise.job.wine, exercise.cellar)
}

spec fn is_kept_for_wine(vessel: Vessel, job: Job) -> Bool {
  began_with = job.cellar.tank(vessel).liters
  (vessel != :tub and began_with.is_empty()) or began_with.has(job.wine)
}

spec fn held_by_receivers(job: Job, cellar: Cellar) -> Int {
  Vessel.all.sum(vessel => if vessel != job.source and is_kept_for_wine(vessel, job) {
    held_at(:tank(vessel), job.wine, cellar)
  } else {
    0
  })
}

spec fn gain_of_receivers(exercise: Exercise) -> Int {
  held_by_receivers(exercise.job, exercise.cellar)
    - held_by_receivers(exercise.job, exercise.job.cellar)
}
