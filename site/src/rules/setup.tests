const ready = Setup {
  intake: :racking_1,
  outlet: :bottom_2,
  lever: :tank,
  open_valves: Set.of([Valve.racking_1, Valve.bottom_2]),
  open_vents: Set.of([Vessel.one, Vessel.two]),
}

test "each closed valve or vent in the pump's way is named" {
  expect ready.hazard() is none
  expect Setup { ..ready, intake: :bottom_1 }.hazard() == :closed_valve(:intake, :bottom_1)
  expect Setup { ..ready, outlet: :racking_2 }.hazard() == :closed_valve(:outlet, :racking_2)
  expect Setup { ..ready, open_vents: Set() }.hazard() == :closed_vent(:intake, :one)
  expect Setup { ..ready, open_vents: Set.of([Vessel.one]) }.hazard() == :closed_vent(:outlet, :two)
}

test "the receiving tank may stay shut while the lever is on the drain" {
  expect Setup { ..ready, outlet: :bottom_3, lever: :drain }.hazard() is none
}

test "the open tub needs no vent" {
  expect Setup { intake: :water, open_valves: Set.of([Valve.water]) }.hazard() is none
}
