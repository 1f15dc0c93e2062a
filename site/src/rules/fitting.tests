// The claims read this table too, so they couldn't notice a valve that was put on the wrong tank.
test "each valve is on the tank, and at the height, that its name says" {
  expect Valve.water.vessel == :tub and Valve.water.tap == :bottom
  for valve in Valve.all[1..] {
    expect valve.label == "{valve.vessel.label}'s {valve.tap.name} valve"
    expect valve.name == "{valve.tap.name}_{Int(valve.vessel)}"
  }
}
