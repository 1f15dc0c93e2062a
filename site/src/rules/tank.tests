import ./liquid { volume }

test "the racking valve takes the wine first, and leaves what's below it" {
  var tank = Tank(100, volume([(:sediment, 31), (:pinot, 1)]))
  expect tank.draw(:racking) == :pinot
  expect tank.draw(:racking) == :sediment
  expect tank.draw(:racking) is none
  expect tank.liters == volume([(:sediment, 30)])
}

test "the bottom valve takes the sediment first, and empties the tank" {
  var tank = Tank(100, [:sediment, :pinot])
  expect tank.draw(:bottom) == :sediment
  expect tank.draw(:bottom) == :pinot
  expect tank.draw(:bottom) is none
}

test "sediment sinks, and a full tank overflows from the top" {
  var tank = Tank(3, [:pinot])
  expect tank.fill(:sediment) is none and tank.fill(:water) is none
  expect tank.fill(:water) == :pinot
  expect tank.liters == [:sediment, :water, :water]
}
