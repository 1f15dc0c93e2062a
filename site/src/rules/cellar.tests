fn small_cellar() -> Cellar {
  tanks = [Tank(9, [:water]), Tank(9, List.filled(6, Liquid.pinot)), Tank(2, []), Tank(9, [])]
  Cellar(tanks, Hose.full_of([:water]), Hose.full_of([:rose]))
}

const to_tank = Setup {
  intake: :bottom_1,
  outlet: :bottom_2,
  lever: :tank,
  open_valves: Set.of([Valve.bottom_1, Valve.bottom_2]),
  open_vents: Set.of([Vessel.one, Vessel.two]),
}

test "the line empties in order, to wherever the lever and the hose send it" {
  var cellar = small_cellar()
  expect cellar.pump(Setup { ..to_tank, lever: :drain }) == :drained(:rose)
  expect cellar.pump(to_tank) == :entered(:two, :water)
  expect cellar.pump(to_tank) == :entered(:two, :pinot)
  expect cellar.pump(to_tank) == :overflowed(:two, :pinot, :water)
  expect cellar.pump(Setup { ..to_tank, outlet: none }) == :spilled(:pinot)
  expect cellar.drain == [:rose] and cellar.floor == [:water, :pinot]
  expect cellar.tank(:one).liters == [:pinot] and cellar.line() == [:pinot, :pinot]
}

test "a loose intake, or a valve above the wine, moves nothing" {
  var cellar = small_cellar()
  expect cellar.pump(Setup {}) == :sucked_air
  too_high = Setup {
    intake: :racking_1,
    open_valves: Set.of([Valve.racking_1]),
    open_vents: Set.of([Vessel.one]),
  }

  expect cellar.pump(too_high) == :sucked_air
  expect cellar == small_cellar()
}

test "a valve only leaks while it's open with no hose on it" {
  var cellar = small_cellar()
  expect cellar.leak(Setup {}, :bottom_1) is none
  expect cellar.leak(to_tank, :bottom_1) is none
  expect cellar.leak(Setup { ..to_tank, intake: none }, :bottom_1) == :pinot
  expect cellar.floor == [:pinot] and cellar.tank(:one).amount(:pinot) == 5
}
