import ./four_jobs { first_racking, jobs, tight_fit }
import ./tank { Tank }

test "a tank's wine is any that began in a tank, and not what the hoses were left with" {
  job = first_racking()
  expect Liquid.all.filter(liquid => job.is_tank_wine(liquid)) == [:pinot, :chardonnay]
  expect jobs.all(it => it.cellar.line().all(liquid => not it.is_tank_wine(liquid)))
}

test "an empty tank, or one of the same wine, may take the wine" {
  expect first_racking().receivers() == [:two]
  expect tight_fit().receivers() == [:one, :three]
}

test "a tub that starts empty is still for water, and no place for wine" {
  usual = first_racking().cellar
  cellar = Cellar(
    [Tank(250, []), usual.tank(:one), usual.tank(:two), usual.tank(:three)],
    usual.intake,
    usual.outlet,
  )
  job = Job { ..first_racking(), cellar }
  expect job.receivers() == [:two] and job.is_wrong_tank(:tub)
  expect Liquid.all.filter(liquid => job.belongs_in(:tub, liquid)) == [:water]
}
