// What the coach can tell from the hoses and the tanks, without playing ahead: whether the line
// will be rinsed for the wine, and whether the job needs more water.
import ./cellar { Stroke }
import ./exercise { Exercise }
import ./liquid { Liquid, liters_of }
import ./rinse { Lining, follows_the_rule, is_lining_of }

pub fn needs_rinse(exercise: Exercise) -> Bool {
  not lining_ahead(exercise).is_fit_for(exercise.job.wine)
}

// The lining that a liter will meet if it's drawn now, once all that's in the hoses has come out.
fn lining_ahead(exercise: Exercise) -> Lining {
  claim is_lining_of(result, exercise.strokes + draining(exercise.cellar.line()), exercise.job)

  line = exercise.cellar.line()
  var lining = exercise.lining
  for at, liquid in line {
    // The lining so far is the one that the liters ahead of this one would leave.
    invariant is_lining_of(lining, exercise.strokes + draining(line[..at]), exercise.job)

    proof follows_the_rule(
      lining,
      exercise.strokes + draining(line[..at]),
      :drained(liquid),
      exercise.job,
    )
    lining = lining.after(liquid)
  }

  lining
}

// The strokes that would bring these liters out of the line.
pub spec fn draining(liters: [Liquid]) -> [Stroke] { liters.map(liquid => Stroke.drained(liquid)) }

// Whether the line would be rinsed for all the job's wine among these liters, if they were drawn.
pub fn stays_rinsed(supply: [Liquid], exercise: Exercise) -> Bool {
  var lining = lining_ahead(exercise)
  for liquid in supply {
    if liquid == exercise.job.wine and not lining.is_fit_for(liquid) { return false }
    lining = lining.after(liquid)
  }

  true
}

pub fn has_water(exercise: Exercise) -> Bool { exercise.cellar.tank(:tub).amount(:water) > 0 }

// Whether a rinse, or a push with water, is still to come.
pub fn needs_water(exercise: Exercise) -> Bool {
  (job, cellar) = (exercise.job, exercise.cellar)
  source = cellar.tank(job.source)
  if source.amount(job.wine) == 0 and pushes_wine_out(sediment_on_tap(exercise), exercise) {
    return false
  }

  // Wine that's below the racking valve is drawn last, so only water can follow it.
  supply = source.all_at(:racking)
  liters_of(job.wine, supply) < source.amount(job.wine)
    or not stays_rinsed(supply, exercise)
    or not pushes_wine_out(supply, exercise)
}

// The sediment that the intake will draw from where it is, before anything else.
fn sediment_on_tap(exercise: Exercise) -> List<Liquid> {
  valve = exercise.setup.intake else return []
  supply = exercise.cellar.tank(valve.vessel).all_at(valve.tap)
  supply[..supply.find_where(liquid => liquid != :sediment) else supply.size]
}

// Whether drawing these liters would push the last of the job's wine out, and with no other wine.
fn pushes_wine_out(supply: [Liquid], exercise: Exercise) -> Bool {
  cellar = exercise.cellar
  line = cellar.line()
  queue = line + supply
  last = queue.find_last(exercise.job.wine) else return true
  end = last + 1 + cellar.intake.capacity + cellar.outlet.capacity
  end <= queue.size and queue[max(last + 1, line.size)..end].all(liquid => not liquid.is_wine)
}
