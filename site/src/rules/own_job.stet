// A job that a winemaker has set up. Its types hold the rules, so they're kept wherever it's from.
import bytes { Bytes }
import unicode
import ./cellar { Cellar }
import ./code { code_of }
import ./fitting { steel_tanks }
import ./hose { Hose }
import ./job { Job }
import ./liquid { Liquid }
import ./tank { Tank, heel, tub_capacity }

pub const longest_name = 40
pub const smallest_tank = 100
pub const largest_tank = 2000
pub const smallest_batch = 50
pub const shortest_hose = 6
pub const longest_hose = 40

pub type Name = Text where 1 <= it.char_count() <= longest_name and unicode.trim(it) == it
pub type Capacity = Int where smallest_tank <= it <= largest_tank
pub type Liters = Int where 0 <= it <= largest_tank
pub type HoseLiters = Int where shortest_hose <= it <= longest_hose
pub type Water = Int where 0 <= it <= tub_capacity
pub type Wine = Liquid where it.is_wine

// A position in steel_tanks.
pub type TankIndex = Int where 0 <= it < 3

pub data TankSheet { capacity: Capacity, wine: Wine?, liters: Liters }
  where liters <= capacity and (wine is none) == (liters == 0)

// What's entered in the form, once every entry is good. Dry hoses have no leftover.
pub data JobSheet {
  name: Name,
  tanks: [TankSheet; 3],
  source: TankIndex,
  sediment: Liters,
  intake: HoseLiters,
  outlet: HoseLiters,
  leftover: Liquid?,
  water: Water,
}
  where tanks[source].liters >= smallest_batch
    and tanks[source].liters + sediment <= tanks[source].capacity
    and (leftover is none or tanks.all(tank => tank.wine != leftover))

pub JobSheet is Bytes

// Why good entries don't make a job: the liters of room that are lacking, or the water it needs.
pub type Shortage = room(lacking: Int) | water(needed: Int)

pub type OwnJob = JobSheet where it.shortage() is none

pub fn JobSheet.shortage(self) -> Shortage? {
  lacking = @tanks[@source].liters - @room_in(0) - @room_in(1) - @room_in(2)
  if lacking > 0 { return :room(lacking) }
  if @water < @water_needed() { :water(@water_needed()) } else { none }
}

// The room that this tank has for the wine, which is none if it may not take it.
fn JobSheet.room_in(self, at: TankIndex) -> Int {
  tank = @tanks[at]
  may_take = at != @source and (tank.wine is none or tank.wine == @tanks[@source].wine)
  if may_take { tank.capacity - tank.liters } else { 0 }
}

// The water that the coach would use. It's worked out, since playing a large job takes too long.
fn JobSheet.water_needed(self) -> Int {
  // Nobody is asked for more than the tub can hold.
  claim 0 <= result <= tub_capacity

  line = @intake + @outlet
  rinse = if @leftover == :water { 0 } else { line }

  // Sediment has to be drawn ahead of any wine that's below the racking valve.
  second_rinse = if 0 < @sediment < heel { line } else { 0 }

  // Sediment that's above that valve follows the wine, and does some of the pushing.
  push = max(0, line - max(0, @sediment - heel))
  rinse + second_rinse + push
}

pub fn job_of(own: OwnJob) -> Job {
  // The cellar is the one that was entered.
  claim result.title == own.name and result.source == steel_tanks[own.source]
  claim result.wine == own.tanks[own.source].wine and result.batch() == own.tanks[own.source].liters
  claim every at, sheet in own.tanks {
    is_filled(
      result.cellar.tank(steel_tanks[at]),
      sheet.capacity,
      if at == own.source { own.sediment } else { 0 },
      sheet.wine,
      sheet.liters,
    )
  }

  claim is_filled(result.cellar.tank(:tub), 250, 0, :water, own.water)
  claim is_left(result.cellar.intake, own.intake, own.leftover)
    and is_left(result.cellar.outlet, own.outlet, own.leftover)
  claim result.has_clear_hoses and result.outlet is none and result.lever == :drain

  // There's room for all the wine, and none of that room is in the tub.
  claim result.receivers().sum(vessel => result.cellar.tank(vessel).room()) >= result.batch()
  claim not result.receivers().has(:tub)

  // It passes the checks on a tank and a job, so all that's proved of any job holds for it.
  claim never panics

  wine = own.tanks[own.source].wine else panic("the tank to rack has wine")
  source = steel_tanks[own.source]
  hoses = if own.leftover is some(liquid) { "full of {liquid.label}" } else { "dry" }
  tub = Tank(tub_capacity, List.filled(own.water, Liquid.water))
  Job {
    id: code_of(own),
    title: own.name,
    brief: "Rack the {wine.label} out of {source.label}. The hoses are {hoses}.",
    wine,
    source,
    cellar: Cellar(
      [tub, own.tank(0), own.tank(1), own.tank(2)],
      own.hose(own.intake),
      own.hose(own.outlet),
    ),
  }
}

fn JobSheet.tank(self, at: TankIndex) -> Tank {
  sheet = @tanks[at]
  wine = sheet.wine else return Tank(sheet.capacity, [])
  sediment = List.filled(if at == @source { @sediment } else { 0 }, Liquid.sediment)
  Tank(sheet.capacity, sediment + List<Liquid>.filled(sheet.liters, wine))
}

fn JobSheet.hose(self, liters: HoseLiters) -> Hose {
  Hose.full_of(List.filled(liters, @leftover else return Hose.dry(liters)))
}

spec fn is_filled(tank: Tank, capacity: Int, sediment: Int, liquid: Liquid?, liters: Int) -> Bool {
  tank.capacity == capacity
    and tank.liters.size == sediment + liters
    and every at, it in tank.liters {
      if at < sediment { it == :sediment } else { liquid == it }
    }
}

spec fn is_left(hose: Hose, capacity: Int, leftover: Liquid?) -> Bool {
  hose.capacity == capacity
    and hose.liters.size == (if leftover is none { 0 } else { capacity })
    and every liquid in hose.liters { leftover == liquid }
}
