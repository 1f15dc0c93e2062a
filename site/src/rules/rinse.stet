// The rinse rule: whether the line is clean enough for a wine to go through.
import ./cellar { Stroke }
import ./liquid { Liquid }

// What the inside of the line is like. It's wetted if just one wine has followed the water.
pub type Lining = dirty | clean | wetted(Liquid)

pub fn Lining.is_fit_for(self, wine: Liquid) -> Bool { self == :clean or self == :wetted(wine) }

// The lining once this liter has come out of the line's far end.
pub fn Lining.after(self, leaving: Liquid) -> Lining {
  if leaving == :water { return :clean }
  if not leaving.is_wine { return self }
  if @is_fit_for(leaving) { :wetted(leaving) } else { :dirty }
}

// In these strokes, water came out of the line, and no other wine has since.
pub spec fn is_rinsed_for(wine: Liquid, strokes: [Stroke]) -> Bool {
  opaque

  any at in 0..strokes.size {
    strokes[at].leaving() == :water and every later in at + 1..strokes.size {
      if strokes[later].leaving() is some(liquid) and liquid.is_wine { liquid == wine }
    }
  }
}

pub proof fn follows_the_rule(lining: Lining, strokes: [Stroke], stroke: Stroke) {
  require every wine: Liquid { lining.is_fit_for(wine) == is_rinsed_for(wine, strokes) }

  spec next = if stroke.leaving() is some(liquid) { lining.after(liquid) } else { lining }
  claim every wine: Liquid {
    next.is_fit_for(wine) == is_rinsed_for(wine, strokes + [stroke])
  }
}
