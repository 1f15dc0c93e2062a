// What the sight glass shows: the last few liters of the outlet hose.
import ./cellar { Cellar }
import ./liquid { Liquid }

pub const glass_liters = 6

// The first is the next to leave, and none is air.
pub fn in_glass(cellar: Cellar) -> List<Liquid?> {
  slots = cellar.outlet.slots()
  slots[..min(glass_liters, slots.size)]
}

pub fn next_out(cellar: Cellar) -> Liquid? { try in_glass(cellar).first() }

// The next liquid that can be seen coming, and how many liters must be pumped before it's due.
pub fn change_ahead(cellar: Cellar) -> (Liquid, Int)? {
  glass = in_glass(cellar)
  at = try glass.find_where(slot => slot != glass[0])
  (try glass[at], at)
}
