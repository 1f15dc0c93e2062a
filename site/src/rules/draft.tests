import ./samples { fridays_syrah }

// What's said against Friday's Syrah once it's changed like this.
fn faults(change: fn(edit Draft)) -> List<(Field, Text)> {
  var draft = draft_of(fridays_syrah())
  change(edit draft)
  found = fields.filter_map(field => (field, try draft.fault_in(field)))
  expect (draft.sheet() is none) == not found.is_empty()
  found
}

test "a name has 1 to 40 characters, once the spaces at its ends are dropped" {
  expect faults(it => it.name = each("", "   ", "\u{a0}\u{3000}", "n".repeat(41)))
    == [(:name, "Enter a name of 1 to 40 characters.")]
  name = each("n", "é".repeat(40), "a  b")
  expect Draft { ..draft_of(fridays_syrah()), name: "  {name}\u{a0}" }.sheet()?.name == name
}

test "a capacity is a whole number from 100 to 2,000" {
  bad = ["99", "2001", "2,001", "600.5", "600,5", "6,00", "", "6e2", "-600", "9".repeat(30)]
  for typed in bad {
    expect faults(it => it.tanks[1].capacity = typed)
      == [(:capacity(1), "Enter a whole number from 100 to 2,000.")]
  }

  for typed in ["100", "2000", "2,000", " 600 "] {
    expect faults(it => it.tanks[1].capacity = typed).is_empty()
  }
}

test "the tank to rack has at least 50 L of wine, which fits with its sediment" {
  overfill = "The wine and its sediment don't fit in 1,000 L."
  both: List<(Field, Text)> = [(:liters(0), overfill), (:sediment, overfill)]
  expect faults(it => it.tanks[0].liters = "961") == both
  expect faults(it => it.sediment = "{Int.max_value()}") == both
  expect faults(it => it.tanks[0].liters = "49")
    == [(:liters(0), "The tank to rack needs at least 50 L of wine.")]
  expect faults(it => it.tanks[0].liters = "1001")
    == [(:liters(0), "Enter a whole number from 50 to 1,000.")]
  expect faults(it => it.source = 1)
    == [(:source, "Tank 2 is empty. The tank to rack needs at least 50 L of wine.")]
  expect faults(it => it.sediment = "-1") == [(:sediment, "Enter a whole number, from 0 up.")]
  expect faults(it => it.tanks[0].liters = each("50", "960")).is_empty()
}

test "another tank's wine has to fit, and an empty one's liters aren't read" {
  expect faults(it => it.tanks[2].liters = each("0", "1001", ""))
    == [(:liters(2), "Enter a whole number from 1 to 1,000.")]
  expect faults(it => it.tanks[2].liters = each("1", "1000")).is_empty()
  expect faults(it => it.tanks[1].liters = "lots").is_empty()
}

test "each bad entry has its own reason" {
  found = faults(it => {
    it.intake = "41"
    it.outlet = "5"
    it.leftover = :syrah
    it.water = each("", "251")
  })

  expect found == [
    (:intake, "Enter a whole number from 6 to 40."),
    (:outlet, "Enter a whole number from 6 to 40."),
    (:leftover, "There's Syrah in a tank. A wine that's left in the hoses has to be in none."),
    (:water, "Enter a whole number from 0 to 250."),
  ]
}
