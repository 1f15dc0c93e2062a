import ./debrief { grade }
import ./exercise { Exercise }
import ./fitting { Vessel }
import ./helpers { after, blamed_moves, draw_from, draw_off, follow_coach, make_all, pump, rinse }
import ./ledger { liters_with }
import ./samples { Seed, fridays_syrah, grown, holding, the_largest, with_just_enough, with_tank_3 }

// This job, done as the coach says. It never has to say that the water has run out.
fn coached(own: OwnJob) -> Exercise {
  var exercise = Exercise(job_of(own))
  follow_coach(edit exercise, watch: (_, given) => { expect not given.is_out_of_water })
  expect exercise.is_over()
  exercise
}

fn levels(exercise: Exercise) -> List<Int> {
  Vessel.all.map(vessel => exercise.cellar.tank(vessel).liters.size)
}

test "the coach racks Friday's Syrah into both tanks" {
  exercise = coached(fridays_syrah())
  expect grade(exercise).stars == 3 and liters_with(exercise, :racked) == 800
  expect levels(exercise) == [130, 30, 600, 950]
}

test "by hand, Friday's Syrah takes a rinse of 40 L, and 39 L is none" {
  rinse_liters = each(40, 39)
  var exercise = after(job_of(fridays_syrah()), [:open_vent(:three)])
  rinse(edit exercise, :bottom_2, rinse_liters)
  draw_off(edit exercise, 640)
  make_all(edit exercise, [
    :close_valve(:bottom_2), :uncouple(:outlet, :bottom_2), :couple(:outlet, :bottom_3),
    :open_valve(:bottom_3),
  ])

  // 10 L of sediment follow the last of the wine, so the push takes only 30 L of water.
  pump(edit exercise, 170)
  draw_from(edit exercise, :water)
  pump(edit exercise, 30)
  make_all(edit exercise, [:finish])
  if rinse_liters == 40 {
    expect grade(exercise).stars == 3
  } else {
    expect blamed_moves(exercise) == [(800, :unrinsed, :syrah, :couple(:intake, :racking_1))]
  }
}

test "the room is counted in the tanks that may take the wine, to the liter" {
  expect with_tank_3(:syrah, 801).shortage() == :room(1)
  expect with_tank_3(:chardonnay, 750).shortage() == :room(200)
  expect grade(coached(with_tank_3(:syrah, 800))).stars == 3

  // It comes before the water.
  expect JobSheet { ..with_tank_3(:syrah, 801), water: 0 }.shortage() == :room(1)
}

test "the water that's needed goes by the sediment" {
  (sediment, needed) = each((40, 70), (0, 80), (10, 120), (70, 40))
  sheet = JobSheet { ..fridays_syrah(), sediment, water: needed }
  expect JobSheet { ..sheet, water: needed - 1 }.shortage() == :water(needed)
  expect grade(coached(sheet)).stars == 3
}

test "an empty tub can do, and is no room for wine" {
  exercise = coached(JobSheet { ..fridays_syrah(), sediment: 70, leftover: :water, water: 0 })
  expect grade(exercise).stars == 3 and levels(exercise) == [0, 30, 600, 950]
  expect JobSheet {
    ..with_tank_3(:chardonnay, 750),
    sediment: 70,
    leftover: :water,
    water: 0,
  }.shortage() == :room(200)
}

test "the coach racks the largest job" {
  exercise = coached(the_largest())
  expect grade(exercise).stars == 3 and levels(exercise) == [0, 30, 1970, 0]
}

// The coach earns three stars with the water that's asked for and with more, and uses just that.
fn expect_coached(own: OwnJob, spare: Int) {
  exercise = coached(JobSheet { ..own, water: own.water + spare })
  expect grade(exercise).stars == 3 and levels(exercise)[0] == spare
}

test "the coach earns three stars in any job that's accepted" (seed: Seed) {
  set_time_limit(2m)
  expect_coached(grown(seed), each(0, 10))
}

test "the coach earns three stars at each edge of the sediment, the hoses and the room" {
  set_time_limit(3m)
  (intake, outlet) = each((6, 6), (40, 6), (6, 23), (40, 40))
  line = intake + outlet
  batch = each(50, 101)
  for leftover in [none, some(Liquid.water), some(Liquid.sediment), some(Liquid.rose)] {
    for sediment in [0, 1, 29, 30, 31, 29 + line, 30 + line, 31 + line] {
      // One tank fills up at the first liter, or with the last ones in the hoses, or at the last.
      for room in [0, 1, 25] {
        tanks = [
          holding(200, :syrah, 200 - room),
          holding(300, :syrah, batch),
          holding(200, :syrah, 200 - batch + room),
        ]
        sheet = JobSheet {
          name: "Edge",
          tanks,
          source: 1,
          sediment,
          intake,
          outlet,
          leftover,
          water: 0,
        }

        expect_coached(with_just_enough(sheet), 0)
      }
    }
  }
}

test "the brief names the wine, the tank and what's in the hoses" {
  expect job_of(fridays_syrah()).brief
    == "Rack the Syrah out of Tank 1. The hoses are full of rosé."
  expect job_of(the_largest()).brief == "Rack the Pinot Noir out of Tank 1. The hoses are dry."
}
