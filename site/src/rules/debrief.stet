// What went wrong in an exercise, and how well it went overall.
import ./exercise { Exercise }
import ./fitting { Vessel }
import ./liquid { Liquid, liters_of }
import ./loss { Harm, Loss }

// Liters that came to the same harm by the same move.
pub data Finding { key loss: Loss, liters: Int }

pub table Grade | stars: Int | title: Str {
  halted        | 0          | "Exercise stopped"
  failed        | 0          | "Call the winemaker"
  costly        | 1          | "A costly lesson"
  close         | 2          | "Nearly clean"
  flawless      | 3          | "Not a drop lost"
}

const most_for_close = 6
const most_for_costly = 40

// The losses so far, and once the job is finished, the wine that it left behind.
pub fn all_losses(exercise: Exercise) -> List<Loss> {
  claim every loss in result { loss.step < exercise.log.size }

  if exercise.status != :finished { return exercise.losses }
  (job, cellar) = (exercise.job, exercise.cellar)
  step = exercise.log.size - 1
  in_source = cellar.tank(job.source).liters.filter(liquid => liquid == job.wine)
  in_hoses = cellar.line().filter(liquid => job.is_precious(liquid))
  exercise.losses
    + in_source.map(liquid => Loss { harm: :left_in_tank, liquid, step })
    + in_hoses.map(liquid => Loss { harm: :left_in_hoses, liquid, step })
}

// Groups equal losses, in the order that they began.
pub fn findings(losses: [Loss]) -> List<Finding> {
  claim result.sum(finding => finding.liters) == losses.size
  claim every loss: Loss {
    result.sum(it => if it.loss == loss { it.liters } else { 0 }) == losses.count(it => it == loss)
  }

  var found = List<Finding>()
  for loss in losses {
    if found.find_where(finding => finding.loss == loss) is some(at) {
      found[at].liters += 1
    } else {
      found.push(Finding { loss, liters: 1 })
    }
  }

  found
}

pub fn grade(exercise: Exercise) -> Grade {
  // Nobody is told that not a drop was lost while wine is somewhere that it shouldn't be.
  claim if result == :flawless { is_spotless(exercise) }

  if exercise.status != :finished { return :halted }
  liters = all_losses(exercise).size
  if liters == 0 { return :flawless }
  if liters <= most_for_close { return :close }
  if liters <= most_for_costly { :costly } else { :failed }
}

spec fn is_spotless(exercise: Exercise) -> Bool {
  (job, cellar) = (exercise.job, exercise.cellar)
  cellar.tank(job.source).amount(job.wine) == 0 and every liquid: Liquid {
    is_wasted = liters_of(liquid, cellar.drain) > 0 or cellar.line().has(liquid)
    has_strayed = any vessel: Vessel {
      not job.belongs_in(vessel, liquid)
        and cellar.tank(vessel).amount(liquid) > job.cellar.tank(vessel).amount(liquid)
    }

    liters_of(liquid, cellar.floor) == 0
      and not has_strayed
      and not (job.is_precious(liquid) and is_wasted)
  }
}
