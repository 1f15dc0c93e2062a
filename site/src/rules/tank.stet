import ./hose { as_liters }
import ./liquid { Liquid, liters_of }

// The liters below a tank's racking valve, which only its bottom valve can reach.
pub const heel = 30

// The liters that the water tub holds, in any job.
pub const tub_capacity = 250

// A racking valve draws from the surface through a float. A bottom valve draws sediment first.
pub type Tap = racking | bottom

// Its liters are listed from the bottom up.
pub type Tank { pub readonly capacity: Size, pub readonly liters: List<Liquid> }
  claim @liters.size <= @capacity
  claim is_settled(@liters)

// No sediment lies above anything else.
fn is_settled(liters: [Liquid]) -> Bool {
  every upper in 0..liters.size {
    every lower in 0..upper { liters[upper] != :sediment or liters[lower] == :sediment }
  }
}

pub fn Tank.new(capacity: Size, take liters: List<Liquid>) -> Tank {
  require liters.size <= capacity and is_settled(liters)

  Tank { capacity, liters }
}

pub fn Tank.room(self) -> Size { @capacity - @liters.size }

pub fn Tank.amount(self, liquid: Liquid) -> Size { liters_of(liquid, @liters) }

// The liter that this valve would give next, if there's one within its reach.
pub fn Tank.next_at(self, tap: Tap) -> Liquid? {
  claim (result is none) == (@liters.size <= if tap == :racking { 30 } else { 0 })

  // A bottom valve gives all the sediment first. A racking valve gives it only when that's all
  // there is.
  claim if result is some(liquid) {
    (liquid == :sediment) == match tap {
      :bottom => @liters.has(:sediment)
      :racking => @liters.all(it => it == :sediment)
    }
  }

  match tap {
    :racking => if @liters.size > heel { @liters.last() } else { none }
    :bottom => @liters.first()
  }
}

// All the liters that this valve can give, in order.
pub fn Tank.all_at(self, tap: Tap) -> List<Liquid> {
  claim result.first() == @next_at(tap)

  match tap {
    :racking => if @liters.size > heel { @liters[heel..].reversed() } else { [] }
    :bottom => @liters
  }
}

pub fn Tank.draw(edit self, tap: Tap) -> Liquid? {
  claim result == (old self).next_at(tap)
  claim every liquid: Liquid {
    @amount(liquid) + one_if(result, liquid) == old @amount(liquid)
  }

  claim if result is none { identical(self, old self) }
  claim old @liters == match tap {
    :racking => @liters + as_liters(result)
    :bottom => as_liters(result) + @liters
  }

  if @next_at(tap) is none { return none }
  match tap {
    :racking => @liters.pop()
    :bottom => @liters.remove(0)
  }
}

// Lets a liter in just above the sediment. A full tank pushes its top liter out through the vent,
// and that one is returned.
pub fn Tank.fill(edit self, entering: Liquid) -> Liquid? {
  claim (result is none) == (old @room() > 0)
  claim every liquid: Liquid {
    @amount(liquid) + one_if(result, liquid) == old @amount(liquid) + one_if(entering, liquid)
  }

  @liters.insert(@amount(:sediment), entering)
  if @liters.size > @capacity { @liters.pop() } else { none }
}

pub spec fn one_if(liter: Liquid?, liquid: Liquid) -> Int {
  if liter == some(liquid) { 1 } else { 0 }
}

// Each liquid in the tank and its liters, with the most plentiful first and sediment last.
pub fn Tank.contents(self) -> List<(Liquid, Size)> {
  amounts = Liquid.all.map(liquid => (liquid, @amount(liquid))).filter(((_, liters)) => liters > 0)
  amounts.sorted_by(((liquid, liters)) => (liquid == :sediment, -liters))
}
