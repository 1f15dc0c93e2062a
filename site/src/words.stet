// Sentences about the cellar.
import ./rules/setup { Hazard }
import ./rules/tank { Tank, heel }

pub fn capitalized(text: Str) -> Text {
  first = text.first_bytes(1)
  first.upper_ascii() + text[first.size..]
}

expect capitalized("the tub") == "The tub" and capitalized("") == ""

pub fn contents_of(tank: Tank) -> Text {
  if tank.liters.is_empty() { return "Empty" }
  tank.contents().map(((liquid, liters)) => "{liters} L {liquid.label}").join(", ")
}

// How to get the wine that lies below the racking valve, if there's too little sediment to lift it.
pub fn how_to_reach_last_wine(tank: Tank) -> Text? {
  sediment = tank.amount(:sediment)
  if sediment >= heel { return none }
  reach =
    "The racking valve leaves the last {heel} L, and the bottom valve gives the remaining wine."
  if sediment == 0 { return reach }
  "{reach} The sediment comes out first, and goes to the drain. Then rinse the line again, before you draw that wine. Have the lever on the tank just while wine is next out."
}

pub fn explanation_of(hazard: Hazard) -> Text {
  match hazard {
    :closed_valve(:intake, valve) => "The pump was pulling against {valve.label}, which is closed. That flattens the hose and burns out the pump. Open the valve first, and stop the pump before you close it."
    :closed_valve(:outlet, valve) => "The pump was pushing against {valve.label}, which is closed. The pressure climbs until a hose bursts. Open the valve before the lever sends anything to it."
    :closed_vent(:intake, vessel) => "The pump was drawing from {vessel.label} with its vent closed. No air could replace what left, and a vacuum crumples a steel tank like a can. Open the vent first."
    :closed_vent(:outlet, vessel) => "The pump was pushing into {vessel.label} with its vent closed. The air inside had no way out, and the pressure would split a seam. Open the vent first."
  }
}
