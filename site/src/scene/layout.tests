// A ring is a Spot, which controls.css makes a twentieth of the picture's width across.
const ring_radius = 25

test "a hose that's let go anywhere in a ring goes to that ring's place" {
  end = each(End.intake, End.outlet)
  for place in Valve.all.map(valve => some(valve)) + [none] {
    middle = grip(end, place)
    for across in -ring_radius..=ring_radius {
      for down in -ring_radius..=ring_radius {
        point = Point { x: middle.x + F64(across), y: middle.y + F64(down) }
        if point.distance_to(middle) <= F64(ring_radius) { expect valve_near(end, point) == place }
      }
    }
  }
}
