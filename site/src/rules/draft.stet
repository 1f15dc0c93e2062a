// The form for an own job as it's typed, and what's wrong with each entry.
import unicode
import ./fitting { steel_tanks }
import ./liquid { Liquid }
import ./own_job {
  Capacity, JobSheet, TankIndex, TankSheet, Wine, largest_tank, longest_hose, longest_name,
  shortest_hose, smallest_batch, smallest_tank,
}
import ./tank { tub_capacity }

// An empty tank's liters aren't read.
pub data TankDraft { capacity: Text, wine: Wine?, liters: Text }

pub data Draft {
  name: Text,
  tanks: [TankDraft; 3],
  source: TankIndex,
  sediment: Text,
  intake: Text,
  outlet: Text,
  leftover: Liquid?,
  water: Text,
}

// The entries that can be wrong.
pub type Field =
  | name
  | capacity(TankIndex)
  | liters(TankIndex)
  | source
  | sediment
  | intake
  | outlet
  | leftover
  | water

const fields: List<Field> = [
  :name, :capacity(0), :liters(0), :capacity(1), :liters(1), :capacity(2), :liters(2), :source,
  :sediment, :intake, :outlet, :leftover, :water,
]

pub fn draft_of(sheet: JobSheet) -> Draft {
  // The form takes any good entries just as it shows them.
  claim result.sheet() == sheet

  draft = Draft {
    name: sheet.name,
    tanks: [shown(sheet.tanks[0]), shown(sheet.tanks[1]), shown(sheet.tanks[2])],
    source: sheet.source,
    sediment: "{sheet.sediment}",
    intake: "{sheet.intake}",
    outlet: "{sheet.outlet}",
    leftover: sheet.leftover,
    water: "{sheet.water}",
  }

  prove every at: TankIndex { draft.tanks[at].sheet() == sheet.tanks[at] }
  prove draft.overfill() is none
  prove every at: TankIndex { draft.fault_in_liters(at) is none }
  prove every field: Field { draft.fault_in(field) is none }
  draft
}

fn shown(tank: TankSheet) -> TankDraft {
  claim result.sheet() == tank

  liters = if tank.wine is none { "" } else { "{tank.liters}" }
  TankDraft { capacity: "{tank.capacity}", wine: tank.wine, liters }
}

pub fn Draft.sheet(self) -> JobSheet? {
  // It's refused just if there's a reason to show.
  claim (result is none) == any field: Field { @fault_in(field) is not none }
  claim never panics

  if fields.any(field => @fault_in(field) is not none) { return none }
  JobSheet {
    name: unicode.trim(@name),
    tanks: [try @tanks[0].sheet(), try @tanks[1].sheet(), try @tanks[2].sheet()],
    source: @source,
    sediment: try whole_number(@sediment),
    intake: try whole_number(@intake),
    outlet: try whole_number(@outlet),
    leftover: @leftover,
    water: try whole_number(@water),
  }
}

fn TankDraft.sheet(self) -> TankSheet? {
  liters = if @wine is none { 0 } else { try whole_number(@liters) }
  TankSheet { capacity: try whole_number(@capacity), wine: @wine, liters }
}

pub fn Draft.fault_in(self, field: Field) -> Text? {
  match field {
    :name => {
      if 1 <= unicode.trim(@name).char_count() <= longest_name { return none }
      "Enter a name of 1 to {longest_name} characters."
    }
    :capacity(at) => outside(@tanks[at].capacity, smallest_tank, largest_tank)
    :liters(at) => @fault_in_liters(at)
    :source => {
      if @tanks[@source].wine is not none { return none }
      "{steel_tanks[@source].label} is empty. {too_little()}"
    }
    :sediment => if whole_number(@sediment) is some(liters) and liters >= 0 {
      @overfill()
    } else {
      "Enter a whole number, from 0 up."
    }
    :intake => outside(@intake, shortest_hose, longest_hose)
    :outlet => outside(@outlet, shortest_hose, longest_hose)
    :leftover => {
      liquid = try @leftover
      if @tanks.all(tank => tank.wine != @leftover) { return none }
      "There's {liquid.label} in a tank. A wine that's left in the hoses has to be in none."
    }
    :water => outside(@water, 0, tub_capacity)
  }
}

fn Draft.fault_in_liters(self, at: TankIndex) -> Text? {
  tank = @tanks[at]
  if tank.wine is none { return none }
  most: Int = tank.good_capacity() else largest_tank
  if at != @source { return outside(tank.liters, 1, most) }
  if whole_number(tank.liters) is some(liters) and liters < smallest_batch { return too_little() }
  if outside(tank.liters, smallest_batch, most) is some(fault) { fault } else { @overfill() }
}

// The wine and its sediment are both at fault if they'd fit but for each other.
fn Draft.overfill(self) -> Text? {
  tank = @tanks[@source]
  (capacity, liters) = (try tank.good_capacity(), try whole_number(tank.liters))
  sediment = try whole_number(@sediment)
  is_overfull = tank.wine is not none and 0 <= liters <= capacity and sediment > capacity - liters
  if not is_overfull { return none }
  "The wine and its sediment don't fit in {capacity.with_commas()} L."
}

fn TankDraft.good_capacity(self) -> Capacity? { Capacity.of(try whole_number(@capacity)) }

fn too_little() -> Text {
  "The tank to rack needs at least {smallest_batch} L of wine."
}

fn outside(typed: Str, least: Int, most: Int) -> Text? {
  if whole_number(typed) is some(number) and least <= number <= most { return none }
  "Enter a whole number from {least} to {most.with_commas()}."
}

// A comma is taken only where it marks the thousands, as in the form's own messages.
fn whole_number(typed: Str) -> Int? {
  digits = typed.trim()
  if digits.to_int() is some(number) { return number }
  number = try digits.replace(",", "").to_int()
  if number.with_commas() == digits { number } else { none }
}
