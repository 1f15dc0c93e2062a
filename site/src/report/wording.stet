// How the debrief words each kind of loss.
import ../rules/debrief { Finding }
import ../rules/exercise { Exercise }
import ../rules/job { Job }
import ../rules/loss { Loss }
import ../words { how_to_reach_last_wine }

// What's said of a finished attempt that has no finding.
pub fn all_clear(exercise: Exercise) -> Str {
  if exercise.log.any(step => step.move == :sweep) {
    return "Nothing that counts. You swept up what you spilled, and no tank's wine was lost."
  }

  "Nothing. No wine was spilled, watered, mixed or left behind."
}

pub fn what_happened(finding: Finding, job: Job) -> Text {
  amount = "{finding.liters} L of {finding.loss.liquid.label}"
  match finding.loss.harm {
    :drained => "{amount} went down the drain"
    :spilled => "{amount} was pumped onto the floor"
    :leaked(valve) => "{amount} poured out of {valve.label}"
    :overflowed(vessel) => "{amount} overflowed from {vessel.label}"
    :contaminated(:tub) => "{amount} went into the rinse water"
    :contaminated(vessel) =>
      "{amount} went into {vessel.label}, which is for {job.meant_for(vessel).label}"
    :unrinsed => "{amount} went through an unrinsed line"
    :left_in_tank => "{amount} was left in {job.source.label}"
    :left_in_hoses => "{amount} was left in the hoses"
  }
}

pub fn lesson(loss: Loss, exercise: Exercise) -> Text {
  job = exercise.job
  is_other_wine = loss.liquid != job.wine and job.is_tank_wine(loss.liquid)
  match loss.harm {
    :leaked(_) =>
      "Couple a hose before you open a valve, and close the valve before you take it off."
    :overflowed(_) => "Check a tank's room first, and stop the pump when it's full."
    :left_in_tank => how_to_reach_last_wine(exercise.cellar.tank(job.source))
      else "Keep pumping until there's nothing in the tank but sediment."
    _ if is_other_wine => "That wine was no part of this job. Check a tank before you draw from it."
    _ if loss.misdraw is some(:other_tank(vessel)) => "That {job.wine.label} was drawn from {vessel.label}, but the tank to rack is {job.source.label}. Check which tank the intake is on before you pump."
    :drained =>
      "The lever was on the drain when the wine reached it. Slow down as the color changes."
    :spilled => "The lever was on the tank, but the outlet hose wasn't on any valve."
    :unrinsed => "Run {job.line_liters()} L of water in a row through both hoses before the wine. Sediment or another wine in the line calls for another rinse."
    :left_in_hoses => "Follow the wine with water, to push the last of it into the tank."
    :contaminated(_) if loss.liquid == job.wine =>
      "Check what a tank holds before you couple to it."
    :contaminated(_) =>
      "The lever was on the tank while the glass showed something other than your wine."
  }
}
