// What the sight glass shows: the last few liters of the outlet hose.
import ./cellar { Cellar }
import ./liquid { Liquid }

pub const glass_liters = 6

// The first is the next to leave, and none is air.
pub fn in_glass(cellar: Cellar) -> List<Liquid?> {
  spec hose = cellar.outlet
  spec air = hose.capacity - hose.liters.size
  claim result.size == min(6, hose.capacity)
  claim every at, slot in result {
    slot == if at < air { none } else { some(hose.liters[at - air]) }
  }

  slots = cellar.outlet.slots()
  slots[..min(glass_liters, slots.size)]
}

pub fn next_out(cellar: Cellar) -> Liquid? {
  claim result
    == if cellar.outlet.liters.size < cellar.outlet.capacity {
      none
    } else {
      cellar.outlet.liters.first()
    }

  try in_glass(cellar).first()
}

// The next liquid that can be seen coming, and how many liters must be pumped before it's due.
pub fn change_ahead(cellar: Cellar) -> (Liquid, Int)? {
  spec shown = in_glass(cellar)
  claim if result is some((liquid, liters)) {
    shown[liters] == liquid
      and shown[0] != liquid
      and every at in 0..liters { shown[at] == shown[0] }
  } else {
    every slot in shown { slot == shown[0] }
  }

  glass = in_glass(cellar)
  at = try glass.find_where(slot => slot != glass[0])
  (try glass[at], at)
}
