// Where things are in the picture, in the units of its viewBox.
import ../rules/fitting { End, Valve, Vessel }

pub const width = 1000.0
pub const height = 680.0

pub const tank_base = 335.0
pub const valve_y = 368.0
pub const coupling_y = 394.0
pub const drain_y = 500.0
pub const puddle_y = 545.0

const height_per_liter = 0.45

pub data Point { x: F64, y: F64 }

pub const pump = Point { x: 500.0, y: 612.0 }

pub table center(vessel: Vessel) -> F64 {
  :tub   => 88.0
  :one   => 290.0
  :two   => 555.0
  :three => 820.0
}

// The height of this many liters in a tank. A tank is drawn no shorter than one of 200 L, which has
// room for a scale, and no taller than one of 400 L, whose vent just clears its board.
pub fn depth(liters: Int, capacity: Int) -> F64 {
  F64(liters) * height_per_liter * (F64(capacity.clamp(200, 400)) / F64(capacity))
}

pub fn level(liters: Int, capacity: Int) -> F64 { tank_base - depth(liters, capacity) }

pub fn top_of(capacity: Int) -> F64 { level(capacity, capacity) }

// The liters from one figure of a tank's scale to the next.
pub fn scale_step(capacity: Int) -> Int {
  if capacity < 200 { return 50 }
  if capacity <= 500 { return 100 }
  if capacity <= 1000 { 200 } else { 500 }
}

pub fn valve_x(valve: Valve) -> F64 {
  center(valve.vessel) + if valve.tap == :racking { 108.0 } else { 0.0 }
}

// The mouth of a hose, on its valve or else on its stand.
pub fn mouth(end: End, coupling: Valve?) -> Point {
  if coupling is some(valve) { return Point { x: valve_x(valve), y: coupling_y } }
  match end {
    :intake => Point { x: 178.0, y: 452.0 }
    :outlet => Point { x: 704.0, y: 432.0 }
  }
}

// Both hoses' curves run against the flow, so that they start with the liter that leaves next.
pub fn hose_curve(end: End, mouth: Point) -> Text {
  points = match end {
    :intake => route(-1.0, Point { ..mouth, y: mouth.y + 26.0 })
    :outlet => route(1.0, Point { ..mouth, y: mouth.y + 66.0 }).reversed()
  }

  pairs = points.map(point => "{point.x} {point.y}")
  "M {pairs[0]} C {pairs[1..].join(" ")}"
}

// The points of a Bézier curve from one side of the pump, where -1 is its left, to a hose's end.
// Unless that end is well out on the same side, the hose loops back above the pump.
fn route(side: F64, to: Point) -> List<Point> {
  port = beside_pump(side * 62.0, 0.0)
  distance = side * (to.x - pump.x)
  if distance > 190.0 {
    return [port, beside_pump(side * 210.0, 50.0), Point { ..to, y: to.y + 200.0 }, to]
  }

  // The two loops are at different heights, so that both can be followed where they cross.
  rise = if side < 0.0 { -88.0 } else { -58.0 }
  turn = max(110.0, distance + 50.0)
  [
    port,
    beside_pump(side * (turn + 80.0), 24.0),
    beside_pump(side * (turn + 90.0), rise),
    beside_pump(side * turn, rise),
    beside_pump(side * (turn + distance) / 2.0, rise),
    Point { ..to, y: to.y + 110.0 },
    to,
  ]
}

fn beside_pump(across: F64, down: F64) -> Point { Point { x: pump.x + across, y: pump.y + down } }

pub fn percent_across(x: F64) -> F64 { x / width * 100.0 }

pub fn percent_down(y: F64) -> F64 { y / height * 100.0 }

pub fn Point.distance_to(self, other: Point) -> F64 {
  (across, down) = (@x - other.x, @y - other.y)
  (across * across + down * down).sqrt()
}

// A hose is held just below its mouth.
pub const grip_offset = 26.0

pub fn grip(end: End, coupling: Valve?) -> Point {
  top = mouth(end, coupling)
  Point { x: top.x, y: top.y + grip_offset }
}

const reach = 62.0

// The valve that a hose would be coupled to if it were let go here. There's none if its stand is
// nearer.
pub fn valve_near(end: End, point: Point) -> Valve? {
  distances =
    Valve.all.map(valve => (valve, point.distance_to(Point { x: valve_x(valve), y: coupling_y })))
  (valve, distance) = try distances.min_by(((_, distance)) => distance.to_int_clamped(0, 10_000))
  is_nearer_stand = point.distance_to(grip(end, none)) < point.distance_to(grip(end, valve))
  if distance <= reach and not is_nearer_stand { valve } else { none }
}

expect valve_near(:intake, Point { x: 350.0, y: 400.0 }) == :racking_1
expect valve_near(:intake, Point { x: 500.0, y: 600.0 }) is none
