// The debrief's account of where every liter was, and where it is now.
import ./cellar { Cellar, total }
import ./exercise { Exercise }
import ./fitting { Vessel }
import ./job { Job }
import ./liquid { Liquid, liters_of }

pub type Place = tank(Vessel) | hoses | drain | floor

const places: List<Place> = [
  :tank(:tub), :tank(:one), :tank(:two), :tank(:three), :hoses, :drain, :floor,
]

pub data Entry { liquid: Liquid, place: Place, before: Int, after: Int }

fn amount(cellar: Cellar, place: Place, liquid: Liquid) -> Int {
  match place {
    :tank(vessel) => cellar.tank(vessel).amount(liquid)
    :hoses => liters_of(liquid, cellar.intake.liters) + liters_of(liquid, cellar.outlet.liters)
    :drain => liters_of(liquid, cellar.drain)
    :floor => liters_of(liquid, cellar.floor)
  }
}

// An entry for each place that held this liquid at the start, or holds it now.
pub fn account_of(exercise: Exercise, liquid: Liquid) -> List<Entry> {
  // Both columns add up to what the job began with.
  claim result.sum(entry => entry.before) == total(exercise.job.cellar, liquid)
  claim result.sum(entry => entry.after) == total(exercise.job.cellar, liquid)

  (opening, closing) = (exercise.job.cellar, exercise.cellar)
  var entries = List<Entry>()
  for at, place in places {
    invariant entries.sum(it => it.before) == places[..at].sum(it => amount(opening, it, liquid))
    invariant entries.sum(it => it.after) == places[..at].sum(it => amount(closing, it, liquid))

    (before, after) = (amount(opening, place, liquid), amount(closing, place, liquid))
    if before > 0 or after > 0 { entries.push(Entry { liquid, place, before, after }) }
  }

  proof places_hold_everything(opening, liquid)

  // The closing cellar has the same totals as the opening one, by the claim on Exercise.
  proof places_hold_everything(closing, liquid)
  entries
}

proof fn places_hold_everything(cellar: Cellar, liquid: Liquid) {
  claim places.sum(place => amount(cellar, place, liquid)) == total(cellar, liquid)
}

// Where the job's wine has got to.
pub table Fate | label: Str {
  racked       | "Racked"
  in_source    | "Still on its sediment"
  in_hoses     | "In the hoses"
  misplaced    | "In the wrong tank"
  drained      | "Down the drain"
  spilled      | "On the floor"
}

fn received(job: Job, cellar: Cellar) -> Int {
  job.receivers().sum(vessel => cellar.tank(vessel).amount(job.wine))
}

pub fn liters_with(exercise: Exercise, fate: Fate) -> Int {
  (job, cellar) = (exercise.job, exercise.cellar)
  match fate {
    // Some of this wine may have been in those tanks already, so only their gain is counted.
    :racked => max(0, received(job, cellar) - received(job, job.cellar))
    :in_source => amount(cellar, :tank(job.source), job.wine)
    :in_hoses => amount(cellar, :hoses, job.wine)
    :misplaced => Vessel.all.sum(vessel => {
      if job.belongs_in(vessel, job.wine) { 0 } else { cellar.tank(vessel).amount(job.wine) }
    })
    :drained => amount(cellar, :drain, job.wine)
    :spilled => amount(cellar, :floor, job.wine)
  }
}
