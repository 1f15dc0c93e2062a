// Counts of losses for the claims on an exercise, and the lemmas that add them up. None of it runs.
import ./cellar { Stroke }
import ./job { Job }
import ./liquid { Liquid }
import ./loss { Loss }
import ./rinse { is_rinsed_for }

// The liters of a wine that reached a tank of their own through a line that wasn't rinsed for them.
pub spec fn unrinsed_liters(wine: Liquid, strokes: [Stroke], job: Job) -> Int {
  claim result >= 0

  stroke = strokes.last() else return 0
  before = strokes[..strokes.size - 1]
  unrinsed_liters(wine, before, job)
    + Int(delivers(wine, stroke, job) and not is_rinsed_for(wine, before, job))
}

// Whether this stroke put a liter of this wine in a tank where it belongs.
pub spec fn delivers(wine: Liquid, stroke: Stroke, job: Job) -> Bool {
  stroke is :entered(vessel, liquid) | :overflowed(vessel, liquid, _)
    and liquid == wine
    and wine.is_wine
    and job.belongs_in(vessel, wine)
}

// Whether this stroke put a liter in a tank where it doesn't belong.
pub spec fn is_stray(stroke: Stroke, job: Job) -> Bool {
  stroke is :entered(vessel, liquid) | :overflowed(vessel, liquid, _)
    and not job.belongs_in(vessel, liquid)
}

pub proof fn counts_one_more(strokes: [Stroke], stroke: Stroke, job: Job) {
  claim every wine: Liquid {
    unrinsed_liters(wine, strokes + [stroke], job)
      == unrinsed_liters(wine, strokes, job)
        + Int(delivers(wine, stroke, job) and not is_rinsed_for(wine, strokes, job))
  }

  claim Liquid.all.sum(wine => unrinsed_liters(wine, strokes + [stroke], job))
    == Liquid.all.sum(wine => unrinsed_liters(wine, strokes, job)) + Int(
      stroke.leaving() is some(wine)
        and delivers(wine, stroke, job)
        and not is_rinsed_for(wine, strokes, job)
    )
}

// If the spills match the floor and the swept wine liquid by liquid, then so do their totals.
pub proof fn spills_add_up(losses: [Loss], floor: [Liquid], swept: [Liquid], job: Job) {
  require every liquid: Liquid {
    losses.count(loss => loss.liquid == liquid and loss.harm.is_on_floor())
      == floor.count(it => it == liquid)
        + if job.is_tank_wine(liquid) { swept.count(it => it == liquid) } else { 0 }
  }

  claim losses.count(loss => loss.harm.is_on_floor())
    == floor.size + swept.count(liquid => job.is_tank_wine(liquid))
  claim losses.count(loss => loss.is_forgiven_by_sweep(job))
    == floor.size - floor.count(liquid => job.is_tank_wine(liquid))

  spills_split_by_liquid(losses, job)
  liters_split_by_liquid(floor, job)
  liters_split_by_liquid(swept, job)
}

proof fn spills_split_by_liquid(losses: [Loss], job: Job) {
  claim losses.count(loss => loss.harm.is_on_floor()) == Liquid.all.sum(
    liquid => losses.count(loss => loss.liquid == liquid and loss.harm.is_on_floor())
  )
  claim losses.count(loss => loss.is_forgiven_by_sweep(job))
    == Liquid.all.sum(liquid => if job.is_tank_wine(liquid) {
      0
    } else {
      losses.count(loss => loss.liquid == liquid and loss.harm.is_on_floor())
    })

  if losses.size > 0 { spills_split_by_liquid(losses[..losses.size - 1], job) }
}

proof fn liters_split_by_liquid(liters: [Liquid], job: Job) {
  claim liters.size == Liquid.all.sum(liquid => liters.count(it => it == liquid))
  claim liters.count(liquid => job.is_tank_wine(liquid))
    == Liquid.all.sum(liquid => if job.is_tank_wine(liquid) {
      liters.count(it => it == liquid)
    } else {
      0
    })

  if liters.size > 0 { liters_split_by_liquid(liters[..liters.size - 1], job) }
}
