// The cellar counts in whole liters, so a list of these is a volume, with one item to a liter.
pub table Liquid | label: Str   | is_wine: Bool {
  pinot          | "Pinot Noir" | true
  syrah          | "Syrah"      | true
  chardonnay     | "Chardonnay" | true
  rose           | "rosé"       | true
  water          | "water"      | false
  sediment       | "sediment"   | false
}

pub fn liters_of(liquid: Liquid, liters: [Liquid]) -> Size { liters.count(it => it == liquid) }

// Spells out a volume such as [(:sediment, 20), (:pinot, 200)], liter by liter.
pub fn volume(parts: [(Liquid, Size)]) -> List<Liquid> {
  parts.flat_map(((liquid, liters)) => List.filled(liters, liquid))
}

expect volume([(:water, 2), (:rose, 0), (:pinot, 1)]) == [:water, :water, :pinot]
