// The four jobs that come with the page. job.stet has the rules of any job.
import ./cellar { Cellar }
import ./hose { Hose }
import ./job { Job }
import ./liquid { Liquid, volume }
import ./tank { Tank, heel, tub_capacity }

// They all have the same two hoses.
const intake_liters = 12
const outlet_liters = 16

pub const jobs: List<Job> = [first_racking(), tight_fit(), deep_sediment(), night_shift()]

// There's none after the last of the four, nor after an own job.
pub fn job_after(job: Job) -> Job? {
  at = try jobs.find_where(it => it.id == job.id)
  jobs.get(at + 1)
}

pub fn first_racking() -> Job {
  Job {
    id: "first-racking",
    title: "First racking",
    brief: "Move the Pinot Noir in Tank 1 off its sediment and into an empty tank. "
      + "Yesterday's rosé is still in the hoses.",
    wine: :pinot,
    source: :one,
    cellar: Cellar(
      [
        tub(),
        tank(300, [(:sediment, heel), (:pinot, 200)]),
        tank(260, []),
        tank(340, [(:chardonnay, 290)]),
      ],
      hose([(:rose, intake_liters)]),
      hose([(:rose, outlet_liters)]),
    ),
  }
}

pub fn tight_fit() -> Job {
  Job {
    id: "tight-fit",
    title: "A tight fit",
    brief: "Rack the Chardonnay out of Tank 2. The biggest tank may not have the most room, "
      + "and water in the sight glass doesn't mean water all the way back.",
    wine: :chardonnay,
    source: :two,
    cellar: Cellar(
      [
        tub(),
        tank(400, [(:chardonnay, 230)]),
        tank(300, [(:sediment, heel), (:chardonnay, 240)]),
        tank(250, []),
      ],
      hose([(:water, 3), (:syrah, 9)]),
      hose([(:water, outlet_liters)]),
    ),
  }
}

pub fn deep_sediment() -> Job {
  Job {
    id: "deep-sediment",
    title: "Deep sediment",
    brief: "Rack the Syrah out of Tank 3. Its sediment lies higher than the racking valve, "
      + "so some will follow the wine down the line. The hoses are dry and dusty.",
    wine: :syrah,
    source: :three,
    cellar: Cellar(
      [
        tub(),
        tank(280, []),
        tank(360, [(:rose, 150)]),
        tank(340, [(:sediment, 64), (:syrah, 220)]),
      ],
      Hose.dry(intake_liters),
      Hose.dry(outlet_liters),
    ),
  }
}

pub fn night_shift() -> Job {
  Job {
    id: "night-shift",
    title: "The night shift",
    brief: "Rack the Pinot Noir out of Tank 2. No one tank will hold it all. The hoses are black "
      + "rubber, so trust the sight glass, and don't trust how the last shift left things.",
    wine: :pinot,
    source: :two,
    cellar: Cellar(
      [
        tub(),
        tank(320, [(:pinot, 180)]),
        tank(380, [(:sediment, 38), (:pinot, 300)]),
        tank(200, []),
      ],
      hose([(:sediment, 5), (:syrah, 7)]),
      hose([(:water, 7), (:syrah, 9)]),
    ),
    outlet: :bottom_1,
    lever: :tank,
    has_clear_hoses: false,
  }
}

fn tub() -> Tank { tank(tub_capacity, [(:water, 240)]) }

fn tank(capacity: Size, parts: [(Liquid, Size)]) -> Tank { Tank(capacity, volume(parts)) }

fn hose(parts: [(Liquid, Size)]) -> Hose { Hose.full_of(volume(parts)) }
