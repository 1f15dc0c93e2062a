// The rinse rule: whether the line is clean enough for a wine to go through.
import ./cellar { Stroke }
import ./hose { as_liters }
import ./liquid { Liquid }

// What the inside of the line is like. It's wetted if just one wine has followed the water.
pub type Lining = dirty | clean | wetted(Liquid)

pub fn Lining.is_fit_for(self, wine: Liquid) -> Bool { self == :clean or self == :wetted(wine) }

// The lining once this liter has come out of the line's far end.
pub fn Lining.after(self, leaving: Liquid) -> Lining {
  if leaving == :water { return :clean }
  if not leaving.is_wine { return self }
  if @is_fit_for(leaving) { :wetted(leaving) } else { :dirty }
}

// In these strokes, 28 L of water in a row came out of the line, and since then nothing has but
// water and this wine.
pub spec fn is_rinsed_for(wine: Liquid, strokes: [Stroke]) -> Bool {
  opaque

  out = came_out(strokes)
  any end in 28..=out.size {
    (every at in end - 28..end { out[at] == :water })
      and every at in end..out.size { out[at] == :water or (out[at] == wine and wine.is_wine) }
  }
}

spec fn came_out(strokes: [Stroke]) -> [Liquid] {
  strokes.flat_map(stroke => as_liters(stroke.leaving()))
}

pub proof fn follows_the_rule(lining: Lining, strokes: [Stroke], stroke: Stroke) {
  require every wine: Liquid { lining.is_fit_for(wine) == is_rinsed_for(wine, strokes) }

  spec next = if stroke.leaving() is some(liquid) { lining.after(liquid) } else { lining }
  claim every wine: Liquid {
    next.is_fit_for(wine) == is_rinsed_for(wine, strokes + [stroke])
  }
}
