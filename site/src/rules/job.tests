test "every job has the same two hoses, and room for its wine" {
  for job in jobs {
    expect job.cellar.intake.capacity == intake_liters
    expect job.cellar.outlet.capacity == outlet_liters
    expect job.receivers().sum(vessel => job.cellar.tank(vessel).room()) >= job.batch()
  }
}

test "a tank's wine is any that began in a tank, and not what the hoses were left with" {
  job = first_racking()
  expect Liquid.all.filter(liquid => job.is_tank_wine(liquid)) == [:pinot, :chardonnay]
  expect jobs.all(it => it.cellar.line().all(liquid => not it.is_tank_wine(liquid)))
}

test "an empty tank, or one of the same wine, may take the wine" {
  expect first_racking().receivers() == [:two]
  expect tight_fit().receivers() == [:one, :three]
}

test "only the night shift, where no tank holds all the wine, has two right tanks" {
  expect jobs.map(job => Vessel.all.filter(vessel => not job.is_wrong_tank(vessel)))
    == [[:two], [:three], [:one], [:one, :three]]
}

test "a tub that starts empty is still for water, and no place for wine" {
  usual = first_racking().cellar
  cellar = Cellar(
    [tank(250, []), usual.tank(:one), usual.tank(:two), usual.tank(:three)],
    usual.intake,
    usual.outlet,
  )
  job = Job { ..first_racking(), cellar }
  expect job.receivers() == [:two] and job.is_wrong_tank(:tub)
  expect Liquid.all.filter(liquid => job.belongs_in(:tub, liquid)) == [:water]
}
