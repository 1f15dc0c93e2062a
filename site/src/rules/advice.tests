import ./four_jobs { first_racking, jobs }
import ./helpers { after, follow_coach }
import ./own_job { job_of }
import ./samples { Seed, grown }

test "a hose that has to come off is shown where it goes, unless that's its stand" {
  checks: List<Move> = [:check(:two), :check(:three)]
  astray = after(first_racking(), checks + [:couple(:intake, :bottom_2)])
  expect next_move(astray).move == :uncouple(:intake, :bottom_2)
  expect advice_for(astray).move == :couple(:intake, :water)
  in_the_way = after(first_racking(), checks + [:couple(:outlet, :water)])
  expect advice_for(in_the_way).move == :uncouple(:outlet, :water)
}

test "the coach takes care for some liters before each turn of the lever that can't wait" {
  var exercise = Exercise(jobs[each(0..jobs.size)]), careful_liters = 0
  follow_coach(edit exercise, watch: (now, given) => {
    if given.move is none {
      careful_liters = if advice_for(now).needs_care { careful_liters + 1 } else { 0 }
    }

    if given.move is some(:turn(_)) and now.status == :pumping { expect careful_liters >= 5 }
  })

  expect exercise.is_over()
}

test "in an own job, the coach takes care before each move that can't wait" (seed: Seed) {
  var exercise = Exercise(job_of(grown(seed))), careful_liters = 0
  follow_coach(edit exercise, watch: (now, given) => {
    if given.move is none {
      careful_liters = if advice_for(now).needs_care { careful_liters + 1 } else { 0 }
    } else if given.move == :start_pump {
      // A run that's careful from its start can't be any more so.
      careful_liters = 5
    } else if now.status == :pumping and now.cellar.next_drawn(now.setup) is not none {
      // A pump with nothing to draw would stop by itself.
      expect careful_liters >= 5
    }
  })

  expect exercise.is_over()
}
