test "what the last job left comes out first" {
  var hose = Hose.full_of([:rose, :water])
  expect hose.pass(:pinot) == :rose
  expect hose.pass(:syrah) == :water
  expect hose.pass(:water) == :pinot
  expect hose.liters == [:syrah, :water]
}

test "a dry hose fills before anything leaves, and keeps the order" (
  capacity: u8,
  entering: List<Liquid>,
) {
  var hose = Hose.dry(capacity % 8), left = List<Liquid>()
  for liquid in entering {
    if hose.pass(liquid) is some(leaving) { left.push(leaving) }
  }

  expect left + hose.liters == entering
  expect hose.liters.size == min(entering.size, hose.capacity)
}

test "liquid advances through a dry hose from the end where it enters" {
  var hose = Hose.dry(3)
  _ = hose.pass(:water)
  _ = hose.pass(:pinot)
  expect hose.slots() == [none, some(:water), some(:pinot)]
}
