// What went wrong in an exercise, and how well it went overall.
import ./blame_spec { could_cause }
import ./exercise { Exercise, liters_harmed }
import ./fitting { Vessel }
import ./ledger { fates_add_up, liters_with }
import ./liquid { Liquid, liters_of }
import ./loss { Loss }
import ./loss_counts { spills_add_up }

// Liters that came to the same harm by the same move.
pub data Finding { key loss: Loss, liters: Int }

pub table Grade | stars: Int | title: Str {
  halted        | 0          | "Exercise stopped"
  failed        | 0          | "Call the winemaker"
  costly        | 1          | "A costly lesson"
  close         | 2          | "Nearly clean"
  flawless      | 3          | "Not a drop lost"
}

const most_for_close = 6
const most_for_costly = 40

// The losses so far, and once the job is finished, the wine that it left behind.
pub fn all_losses(exercise: Exercise) -> List<Loss> {
  claim every loss in result { loss.step < exercise.log.size }
  claim every loss in result {
    could_cause(exercise.log[loss.step].move, loss, exercise.job)
  }

  claim result[..exercise.losses.size] == exercise.losses
  claim result.size
    == if exercise.status == :finished { liters_lost(exercise) } else { exercise.losses.size }

  // What finishing adds is named for its own wine and place.
  spec in_tank = exercise.cellar.tank(exercise.job.source).amount(exercise.job.wine)
  spec in_line = exercise.cellar.line().filter(liquid => exercise.job.is_tank_wine(liquid))
  claim every at, loss in result[exercise.losses.size..] {
    if at < in_tank {
      loss.harm == :left_in_tank and loss.liquid == exercise.job.wine
    } else {
      loss.harm == :left_in_hoses and loss.liquid == in_line[at - in_tank]
    }
  }

  if exercise.status != :finished { return exercise.losses }
  (job, cellar) = (exercise.job, exercise.cellar)
  step = exercise.log.size - 1
  in_source = cellar.tank(job.source).liters.filter(liquid => liquid == job.wine)
  in_hoses = cellar.line().filter(liquid => job.is_tank_wine(liquid))
  prove in_hoses.size
    == (cellar.outlet.liters + cellar.intake.liters).count(liquid => job.is_tank_wine(liquid))
  exercise.losses
    + in_source.map(liquid => Loss { harm: :left_in_tank, liquid, step })
    + in_hoses.map(liquid => Loss { harm: :left_in_hoses, liquid, step })
}

// The liters that were swept up and still count, since they're a tank's wine.
pub fn wine_swept(exercise: Exercise) -> Int {
  claim result == exercise.swept.count(liquid => exercise.job.is_tank_wine(liquid))

  proof spills_add_up(exercise.losses, exercise.cellar.floor, exercise.swept, exercise.job)
  exercise.losses.count(loss => loss.harm.is_on_floor()) - exercise.cellar.floor.size
}

// Groups equal losses, in the order that they began.
pub fn findings(losses: [Loss]) -> List<Finding> {
  claim result.sum(finding => finding.liters) == losses.size
  claim every finding in result { losses.has(finding.loss) }
  claim every loss: Loss { result.count(it => it.loss == loss) <= 1 }
  claim every loss: Loss {
    result.sum(it => if it.loss == loss { it.liters } else { 0 }) == losses.count(it => it == loss)
  }

  var found = List<Finding>()
  for loss in losses {
    if found.find_where(finding => finding.loss == loss) is some(at) {
      found[at].liters += 1
    } else {
      found.push(Finding { loss, liters: 1 })
    }
  }

  found
}

pub fn grade(exercise: Exercise) -> Grade {
  spec lost = liters_lost(exercise)
  claim result.stars
    == if exercise.status != :finished or lost > 40 {
      0
    } else if lost > 6 {
      1
    } else if lost > 0 {
      2
    } else {
      3
    }

  claim (result == :halted) == (exercise.status != :finished)

  // Nobody is told that not a drop was lost while wine is somewhere that it shouldn't be.
  claim if result == :flawless { is_spotless(exercise) }

  // Nor while any of the batch has yet to be racked.
  claim if result == :flawless { liters_with(exercise, :racked) == exercise.job.batch() }

  if exercise.status != :finished { return :halted }
  liters = all_losses(exercise).size
  if liters == 0 {
    proof spotless_is_all_racked(exercise)
    return :flawless
  }

  if liters <= most_for_close { return :close }
  if liters <= most_for_costly { :costly } else { :failed }
}

// The liters that came to harm, and the wine that's still on its sediment or in the hoses.
spec fn liters_lost(exercise: Exercise) -> Int {
  (job, cellar) = (exercise.job, exercise.cellar)
  liters_harmed(job, cellar, exercise.strokes)
    + cellar.tank(job.source).amount(job.wine)
    + cellar.intake.liters.count(liquid => job.is_tank_wine(liquid))
    + cellar.outlet.liters.count(liquid => job.is_tank_wine(liquid))
}

spec fn is_spotless(exercise: Exercise) -> Bool {
  (job, cellar) = (exercise.job, exercise.cellar)
  cellar.tank(job.source).amount(job.wine) == 0 and every liquid: Liquid {
    is_wasted = liters_of(liquid, cellar.drain) > 0
      or cellar.intake.liters.has(liquid)
      or cellar.outlet.liters.has(liquid)
    has_strayed = any vessel: Vessel {
      not job.belongs_in(vessel, liquid)
        and cellar.tank(vessel).amount(liquid) > job.cellar.tank(vessel).amount(liquid)
    }

    liters_of(liquid, cellar.floor) == 0
      and not has_strayed
      and not (job.is_tank_wine(liquid) and is_wasted)
  }
}

proof fn spotless_is_all_racked(exercise: Exercise) {
  require is_spotless(exercise)
  claim liters_with(exercise, :racked) == exercise.job.batch()

  (job, cellar) = (exercise.job, exercise.cellar)
  fates_add_up(exercise)
  prove job.is_tank_wine(job.wine) and job.batch() > 0
  prove liters_with(exercise, :in_source) == 0
  prove liters_with(exercise, :spilled) == 0
  prove liters_with(exercise, :drained) == 0
  prove liters_with(exercise, :in_hoses) == 0
  prove every vessel: Vessel {
    job.belongs_in(vessel, job.wine) or cellar.tank(vessel).amount(job.wine) == 0
  }

  prove liters_with(exercise, :misplaced) == 0
}
