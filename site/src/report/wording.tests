import ../rules/debrief { all_losses }
import ../rules/fitting { valve_of }
import ../rules/four_jobs { first_racking, jobs }
import ../rules/helpers { Event, after, make_all, play, spill }
import ../rules/liquid { Liquid }
import ../rules/loss { Harm }
import ../rules/samples { Seed, each_job }

fn told(harm: Harm, liquid: Liquid) -> Text {
  loss = Loss { harm, liquid, step: 0 }
  exercise = after(first_racking(), [:nudge])
  "{what_happened(Finding { loss, liters: 4 }, exercise.job)}. {lesson(loss, exercise)}"
}

test "each loss is told with the lesson that fits its liquid" {
  expect told(:contaminated(:three), :pinot).starts_with(
    "4 L of Pinot Noir went into Tank 3, which is for Chardonnay. Check what a tank holds"
  )
  expect told(:contaminated(:two), :rose)
    .starts_with("4 L of rosé went into Tank 2, which is for Pinot Noir. The lever was on the tank")
  expect told(:drained, :chardonnay)
    .starts_with("4 L of Chardonnay went down the drain. That wine was no part")
  expect told(:overflowed(:three), :chardonnay)
    .starts_with("4 L of Chardonnay overflowed from Tank 3. Check a tank's room")
  expect told(:spilled, :water)
    .starts_with("4 L of water was pumped onto the floor. The lever was on the tank, but")
  expect told(:unrinsed, :pinot)
    == "4 L of Pinot Noir went through an unrinsed line. Run 28 L of water in a row through both "
      + "hoses before the wine. Sediment or another wine in the line calls for another rinse."
  expect told(:left_in_hoses, :pinot)
    .starts_with("4 L of Pinot Noir was left in the hoses. Follow the wine")
}

type Spill = Int where 0 <= it <= 40

test "the lesson for wine left in the tank fits what its valves would give" (
  seed: Seed,
  liters: Spill,
) {
  job = each_job(seed)
  var exercise = Exercise(job)
  spill(edit exercise, valve_of(job.source, :bottom) else panic("no valve"), liters)
  make_all(edit exercise, [:finish])
  left = all_losses(exercise).first_where(loss => loss.harm == :left_in_tank)
  said = lesson(left else panic("no wine is left"), exercise)

  tank = exercise.cellar.tank(job.source)
  is_in_reach = tank.all_at(:racking).count(it => it == job.wine) == tank.amount(job.wine)
  expect said.contains("Keep pumping") == is_in_reach
  expect said.contains("bottom valve") == not is_in_reach
  expect said.contains("rinse") == (not is_in_reach and tank.next_at(:bottom) == :sediment)
}

test "with no loss to show, the debrief says that nothing was spilled just if the floor stayed dry" (
  events: List<Event>,
) {
  var exercise = Exercise(jobs[each(0..jobs.size)]), was_wet = false
  for event in events {
    play(edit exercise, event)
    was_wet = was_wet or not exercise.cellar.floor.is_empty()
    if exercise.losses.is_empty() {
      expect all_clear(exercise).contains("No wine was spilled") == not was_wet
      expect all_clear(exercise).contains("You swept up what you spilled") == was_wet
    }
  }
}
