import ./liquid { Liquid }

// The first of its liters is the next to leave. Only `pass` can change them.
pub type Hose { pub readonly capacity: Size, pub readonly liters: List<Liquid> }
  claim @liters.size <= @capacity

// A hose that's full of these liters.
pub fn Hose.full_of(take liters: List<Liquid>) -> Hose { Hose { capacity: liters.size, liters } }

pub fn Hose.dry(capacity: Size) -> Hose { Hose { capacity, liters: [] } }

// Pushes a liter in at one end, and returns the one that it pushes out of the other.
pub fn Hose.pass(edit self, entering: Liquid) -> Liquid? {
  claim as_liters(result) + @liters == old @liters + [entering]
  claim (result is none) == (old @liters.size < @capacity)
  claim @capacity == old @capacity

  @liters.push(entering)
  if @liters.size > @capacity { @liters.remove(0) } else { none }
}

pub spec fn as_liters(liter: Liquid?) -> [Liquid] {
  if liter is some(liquid) { [liquid] } else { [] }
}

// What's at each liter's length of the hose, from the end where liquid leaves. A hose that's
// still filling has air there.
pub fn Hose.slots(self) -> List<Liquid?> {
  List<Liquid?>.filled(@capacity - @liters.size, none) + @liters.map(liquid => some(liquid))
}
