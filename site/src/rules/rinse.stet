// The rinse rule: whether the line is clean enough for a wine to go through.
import ./cellar { Stroke }
import ./hose { as_liters }
import ./liquid { Liquid }

pub const rinse_liters = 28

// Water in a row is counted only as far as a whole rinse.
pub type Row = Int where 0 <= it <= rinse_liters

// What the inside of the line is like: the water that has just come out of it, and the wine that
// it's still rinsed for, if just one has followed the last rinse.
pub data Lining { water: Row = 0, wetted_by: Liquid? = none }

pub fn Lining.is_fit_for(self, wine: Liquid) -> Bool {
  @water == rinse_liters or @wetted_by == wine
}

// The lining once this liter has come out of the line's far end.
pub fn Lining.after(self, leaving: Liquid) -> Lining {
  if leaving == :water {
    return Lining { ..self, water: min(@water + 1, rinse_liters) }
  }

  if leaving.is_wine and @is_fit_for(leaving) { Lining { wetted_by: leaving } } else { Lining {} }
}

// In these strokes, 28 L of water in a row came out of the line, and since then nothing has but
// water and this wine.
pub spec fn is_rinsed_for(wine: Liquid, strokes: [Stroke]) -> Bool {
  opaque

  out = came_out(strokes)
  any end in 28..=out.size {
    (every at in end - 28..end { out[at] == :water })
      and every at in end..out.size { out[at] == :water or (out[at] == wine and wine.is_wine) }
  }
}

spec fn came_out(strokes: [Stroke]) -> [Liquid] {
  strokes.flat_map(stroke => as_liters(stroke.leaving()))
}

// Whether this is the lining that these strokes leave.
pub spec fn is_lining_of(lining: Lining, strokes: [Stroke]) -> Bool {
  out = came_out(strokes)
  row_start = out.size - lining.water
  row_start >= 0
    and (lining.water == 28 or row_start == 0 or out[row_start - 1] != :water)
    and (every at in row_start..out.size { out[at] == :water })
    and every wine: Liquid { lining.is_fit_for(wine) == is_rinsed_for(wine, strokes) }
}

pub proof fn follows_the_rule(lining: Lining, strokes: [Stroke], stroke: Stroke) {
  require is_lining_of(lining, strokes)

  spec next = if stroke.leaving() is some(liquid) { lining.after(liquid) } else { lining }
  claim is_lining_of(next, strokes + [stroke])
}
