// A ring is a Spot, which controls.css makes a twentieth of the picture's width across.
const ring_radius = 25

test "a hose that's let go anywhere in a ring goes to that ring's place" {
  end = each(End.intake, End.outlet)
  for place in Valve.all.map(valve => some(valve)) + [none] {
    middle = grip(end, place)
    for across in -ring_radius..=ring_radius {
      for down in -ring_radius..=ring_radius {
        point = Point { x: middle.x + F64(across), y: middle.y + F64(down) }
        if point.distance_to(middle) <= F64(ring_radius) { expect valve_near(end, point) == place }
      }
    }
  }
}

test "a tank of any size is drawn within bounds, with figures on its scale that stand apart" {
  for capacity in 100..=2000 {
    expect 154.9 < top_of(capacity) < 245.1
    expect scale_step(capacity) < capacity and depth(scale_step(capacity), capacity) > 20.0
  }
}

test "the four jobs' tanks, of 200 to 400 L, share one scale" {
  for capacity in 200..=400 {
    expect depth(100, capacity) == 45.0 and scale_step(capacity) == 100
  }
}
