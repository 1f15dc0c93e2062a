// Jobs for tests: two own jobs that are written out, and generated ones.
import ./four_jobs { jobs }
import ./job { Job }
import ./liquid { Liquid }
import ./own_job { HoseLiters, JobSheet, OwnJob, TankIndex, TankSheet, Wine, job_of }

pub fn empty(capacity: Int) -> TankSheet { TankSheet { capacity, wine: none, liters: 0 } }

pub fn holding(capacity: Int, wine: Wine, liters: Int) -> TankSheet {
  TankSheet { capacity, wine, liters }
}

// Its batch takes both other tanks, and its hoses and sediment differ from the four jobs'.
pub fn fridays_syrah() -> OwnJob {
  JobSheet {
    name: "Friday's Syrah",
    tanks: [holding(1000, :syrah, 800), empty(600), holding(1000, :syrah, 750)],
    source: 0,
    sediment: 40,
    intake: 15,
    outlet: 25,
    leftover: :rose,
    water: 200,
  }
}

// Friday's Syrah, with this in Tank 3.
pub fn with_tank_3(wine: Wine, liters: Int) -> JobSheet {
  var sheet: JobSheet = fridays_syrah()
  sheet.tanks[2] = holding(1000, wine, liters)
  sheet
}

pub fn the_largest() -> OwnJob {
  JobSheet {
    name: "The largest",
    tanks: [holding(2000, :pinot, 1970), empty(2000), empty(100)],
    source: 0,
    sediment: 30,
    intake: 40,
    outlet: 40,
    leftover: none,
    water: 160,
  }
}

// From 110 L on, sediment does all the pushing with any hoses.
type Sediment = Int where 0 <= it <= 115
type Extra = Int where 0 <= it <= 150

// Any values of these make a job, once they're fitted together.
pub data Seed {
  wine: Wine,
  source: TankIndex,
  extra_wine: Extra,
  sediment: Sediment,
  intake: HoseLiters,
  outlet: HoseLiters,
  leftover: Liquid?,
  first_room: Extra,
  spare_room: Extra,
  first_holds: Wine?,
  is_second_empty: Bool,
}

// A job with just the water that it's said to need.
pub fn grown(seed: Seed) -> OwnJob {
  batch = 50 + seed.extra_wine
  var tanks = [holding(max(100, batch + seed.sediment), seed.wine, batch); 3]
  first = with_room(seed.first_room, seed.first_holds)
  may_take = first.wine is none or first.wine == seed.wine
  rest = max(0, batch - if may_take { first.capacity - first.liters } else { 0 })
  tanks[(seed.source + 1) % 3] = first
  tanks[(seed.source + 2) % 3] =
    with_room(rest + seed.spare_room, if seed.is_second_empty { none } else { seed.wine })
  with_just_enough(JobSheet {
    name: "Generated",
    tanks,
    source: seed.source,
    sediment: seed.sediment,
    intake: seed.intake,
    outlet: seed.outlet,
    leftover: if tanks.any(tank => tank.wine == seed.leftover) { none } else { seed.leftover },
    water: 0,
  })
}

// Each of the four jobs, and an own job both with just enough water and with a full tub.
pub fn each_job(seed: Seed) -> Job {
  own = grown(seed)
  jobs.get(each(0..=jobs.size)) else job_of(JobSheet { ..own, water: each(own.water, 250) })
}

fn with_room(room: Int, wine: Wine?) -> TankSheet {
  holding(100 + room, wine else return empty(max(100, room)), 100)
}

pub fn with_just_enough(sheet: JobSheet) -> OwnJob {
  dry = JobSheet { ..sheet, water: 0 }
  if dry.shortage() is some(:water(needed)) { JobSheet { ..dry, water: needed } } else { dry }
}
