// What counts as a loss. blame.stet finds the step behind it.
import ./blame { blamed_loss }
import ./blame_spec { is_behind }
import ./cellar { Stroke, sent_to_drain, sent_to_floor, sent_to_tank }
import ./fitting { Valve, Vessel }
import ./job { Job }
import ./liquid { Liquid }
import ./loss_counts { delivers, is_stray }
import ./move { Step }
import ./rinse { Lining }
import ./tank { one_if }

pub type Harm =
  | drained
  | spilled
  | leaked(Valve)
  | overflowed(Vessel)
  | contaminated(Vessel)
  | unrinsed
  | left_in_tank
  | left_in_hoses

pub fn Harm.is_on_floor(self) -> Bool { self is :spilled | :leaked(_) | :overflowed(_) }

// Why a liter shouldn't have been drawn: it's a tank's wine that's no part of the job, or the line
// wasn't rinsed for it, or it's the job's kind from a tank that isn't the one to rack.
pub type Misdraw = other_wine | no_rinse | other_tank(Vessel)

// One liter that went wrong. Its step is a position in the log, and it has a misdraw if that step
// is a coupling of the intake.
pub data Loss { harm: Harm, liquid: Liquid, misdraw: Misdraw? = none, step: Size }

// Sweeping forgives a spill of anything that may go down the drain, which a tank's wine may not.
pub fn Loss.is_forgiven_by_sweep(self, job: Job) -> Bool {
  @harm.is_on_floor() and not job.is_tank_wine(@liquid)
}

// The losses in one stroke of the pump. There are two if a stray liter makes a tank overflow.
// `inlet` is the step that let the leaving liter into the line.
pub fn losses_in(
  stroke: Stroke,
  inlet: Size?,
  job: Job,
  log: [Step],
  lining: Lining,
) -> List<Loss> {
  proved require log.any(step => step.move is :start_pump | :nudge)
  proved require if inlet is some(at) { at < log.size }
  claim every loss in result { loss.step < log.size }
  claim every liquid: Liquid {
    result.count(loss => loss.liquid == liquid and loss.harm.is_on_floor())
      == one_if(sent_to_floor(stroke), liquid)
  }

  claim every liquid: Liquid {
    result.count(loss => loss.liquid == liquid and loss.harm == :drained)
      == if job.is_tank_wine(liquid) { one_if(sent_to_drain(stroke), liquid) } else { 0 }
  }

  claim every vessel: Vessel {
    every liquid: Liquid {
      result.count(loss => loss.liquid == liquid and loss.harm == :contaminated(vessel))
        == if job.belongs_in(vessel, liquid) {
          0
        } else {
          one_if(sent_to_tank(stroke, vessel), liquid)
        }
    }
  }

  claim every wine: Liquid {
    result.count(loss => loss.liquid == wine and loss.harm == :unrinsed)
      == Int(delivers(wine, stroke, job) and not lining.is_fit_for(wine))
  }

  claim result.size
    == Int(sent_to_floor(stroke) is not none)
      + Int(stroke is :drained(liquid) and job.is_tank_wine(liquid))
      + Int(is_stray(stroke, job))
      + Int(
        stroke.leaving() is some(wine)
          and delivers(wine, stroke, job)
          and not lining.is_fit_for(wine)
      )
  claim every loss in result { comes_of(stroke, loss) }

  // An overflow is traced by the liter that went in, and not by the one that was pushed out.
  claim every loss in result {
    stroke.leaving() is some(liquid) and is_behind(loss.step, loss.harm, liquid, inlet, job, log)
  }

  var losses = List<Loss>()
  if stroke.leaving() is some(liquid) and harm_in(stroke, job, lining) is some(harm) {
    losses.push(blamed_loss(harm, liquid, inlet, job, log))
  }

  if stroke is :overflowed(vessel, entering, pushed_out) {
    overflow = blamed_loss(:overflowed(vessel), entering, inlet, job, log)
    losses.push(Loss { ..overflow, liquid: pushed_out })
  }

  losses
}

// The harm done by the liter that left the line.
fn harm_in(stroke: Stroke, job: Job, lining: Lining) -> Harm? {
  match stroke {
    :sucked_air | :filled_hose => none
    :drained(liquid) => if job.is_tank_wine(liquid) { :drained } else { none }
    :spilled(_) => :spilled
    :entered(vessel, liquid) | :overflowed(vessel, liquid, _) => {
      if not job.belongs_in(vessel, liquid) { return :contaminated(vessel) }
      if liquid.is_wine and not lining.is_fit_for(liquid) { :unrinsed } else { none }
    }
  }
}

spec fn comes_of(stroke: Stroke, loss: Loss) -> Bool {
  match loss.harm {
    :drained => stroke == :drained(loss.liquid)
    :spilled => stroke == :spilled(loss.liquid)
    :overflowed(vessel) =>
      stroke is :overflowed(it, _, liquid) and it == vessel and liquid == loss.liquid
    :contaminated(vessel) => sent_to_tank(stroke, vessel) == loss.liquid
    :unrinsed => stroke is :entered(_, liquid) | :overflowed(_, liquid, _) and liquid == loss.liquid
    :leaked(_) | :left_in_tank | :left_in_hoses => false
  }
}
