// The rinse rule: whether the line is clean enough for a wine to go through.
import ./cellar { Stroke }
import ./hose { as_liters }
import ./job { Job }
import ./liquid { Liquid }

// What the inside of the line is like: the water that has just come out of it, and the wine that
// it's still rinsed for, if just one has followed the last rinse. Water in a row is counted only as
// far as a whole rinse.
pub data Lining { rinse_liters: Int, water: Int = 0, wetted_by: Liquid? = none }
  where 0 <= water <= rinse_liters

pub fn Lining.is_fit_for(self, wine: Liquid) -> Bool {
  @water == @rinse_liters or @wetted_by == wine
}

// The lining once this liter has come out of the line's far end.
pub fn Lining.after(self, leaving: Liquid) -> Lining {
  claim never panics

  if leaving == :water {
    return if @water == @rinse_liters { self } else { Lining { ..self, water: @water + 1 } }
  }

  is_still_rinsed = leaving.is_wine and @is_fit_for(leaving)
  Lining { ..self, water: 0, wetted_by: if is_still_rinsed { leaving } else { none } }
}

// In these strokes, as much water in a row came out of the line as the job's two hoses hold, and
// since then nothing has but water and this wine.
pub spec fn is_rinsed_for(wine: Liquid, strokes: [Stroke], job: Job) -> Bool {
  opaque

  out = came_out(strokes)
  rinse = job.cellar.intake.capacity + job.cellar.outlet.capacity
  any end in rinse..=out.size {
    (every at in end - rinse..end { out[at] == :water })
      and every at in end..out.size { out[at] == :water or (out[at] == wine and wine.is_wine) }
  }
}

spec fn came_out(strokes: [Stroke]) -> [Liquid] {
  strokes.flat_map(stroke => as_liters(stroke.leaving()))
}

// Whether this is the lining that these strokes leave.
pub spec fn is_lining_of(lining: Lining, strokes: [Stroke], job: Job) -> Bool {
  out = came_out(strokes)
  row_start = out.size - lining.water
  lining.rinse_liters == job.cellar.intake.capacity + job.cellar.outlet.capacity
    and row_start >= 0
    and (lining.water == lining.rinse_liters or row_start == 0 or out[row_start - 1] != :water)
    and (every at in row_start..out.size { out[at] == :water })
    and every wine: Liquid { lining.is_fit_for(wine) == is_rinsed_for(wine, strokes, job) }
}

pub proof fn follows_the_rule(lining: Lining, strokes: [Stroke], stroke: Stroke, job: Job) {
  require is_lining_of(lining, strokes, job)

  spec next = if stroke.leaving() is some(liquid) { lining.after(liquid) } else { lining }
  claim is_lining_of(next, strokes + [stroke], job)
}
