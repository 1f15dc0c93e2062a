import ./fitting { Vessel }

test "every job has the same two hoses, and room for its wine" {
  for job in jobs {
    expect job.cellar.intake.capacity == intake_liters
    expect job.cellar.outlet.capacity == outlet_liters
    expect job.receivers().sum(vessel => job.cellar.tank(vessel).room()) >= job.batch()
  }
}

test "only the night shift, where no tank holds all the wine, has two right tanks" {
  expect jobs.map(job => Vessel.all.filter(vessel => not job.is_wrong_tank(vessel)))
    == [[:two], [:three], [:one], [:one, :three]]
}
