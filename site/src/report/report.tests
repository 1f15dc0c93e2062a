import test_tabs { BrowserTab, css, open_tab, wait }
import ../page_helpers {
  couple, draw_off, move_hose, place_of, pump, rack, rinse, open_uncoached, start_rinsing, tally,
}

with test_tabs

test "a job done right loses nothing" {
  set_time_limit(2m)
  tab = open_uncoached()
  rack(tab, rinse_liters: 30)
  expect tab.has_text(css(".verdict h2"), "Not a drop lost")
    and tab.count(css(".verdict .earned")) == 3
  expect tab.texts(css(".fates li")) == ["Racked: 200 L"] and tab.count(css(".cause")) == 0
  expect tab.texts(css(".losses .panel"))
    == ["Nothing. No wine was spilled, watered, mixed or left behind."]
}

test "two late switches are each traced to their step, and every liter is accounted for" {
  set_time_limit(2m)
  tab = open_uncoached()
  rack(tab, rinse_liters: 30, late_to_tank: 3, late_to_stop: 5)
  expect tab.has_text(css(".verdict h2"), "A costly lesson")
    and tab.count(css(".verdict .earned")) == 1
  expect tab.texts(css(".summary")) == ["You racked 197 of 200 L of Pinot Noir."]
  expect tab.texts(css(".fates li")) == ["Racked: 197 L", "Down the drain: 3 L"]
  expect tab.count(css(".taken")) == 0
  expect (tab.attribute(css(".bar span:first-child"), "style") else "").contains("flex-grow: 197;")
  expect tab.texts(css(".losses h3")) == [
    "3 L of Pinot Noir went down the drain",
    "5 L of water went into Tank 2, which is for Pinot Noir",
  ]
  expect tab.texts(css(".cause")) == ["Step 13: Started the pump", "Step 22: Started the pump"]
  expect tab.texts(css(".steps li"))[12] == "Started the pump · 31 L pumped · 3 L went wrong"

  // A liquid's heading has its totals. The water is 30 L of rinse and
  // 33 L of push.
  expect tab.texts(css(".accounts tbody tr")) == [
    "Chardonnay 290 290", "Tank 3 290 290",
    "Pinot Noir 200 200", "Tank 1 200 0", "Tank 2 0 197", "Drain 0 3",
    "Rosé 28 28", "Hoses 28 0", "Drain 0 28",
    "Sediment 30 30", "Tank 1 30 30",
    "Water 240 240", "Tub 240 177", "Tank 2 0 5", "Hoses 0 28", "Drain 0 30",
  ]
}

test "a loss can be done over from the step behind it" {
  set_time_limit(2m)
  tab = open_uncoached()
  rack(tab, rinse_liters: 30, late_to_tank: 3, late_to_stop: 5)
  tab.click("Redo from step 13")
  expect tally(tab) == ["30 L", "0 L"]
    and place_of(tab, "intake") == "It's on Tank 1's racking valve."
  tab.click("Finish job")
  expect tab.texts(css(".losses h3")) == ["200 L of Pinot Noir was left in Tank 1"]
  expect tab.texts(css(".cause")) == ["Step 13: Finished the job"]
}

// Does the night shift from its step 18, with these liters for Tank 3 and the rest for Tank 1.
fn fill_both_tanks(tab: BrowserTab, into_tank_3: Int) {
  pump(tab, into_tank_3)
  move_hose(tab, "outlet", "Tank 3's bottom valve", "Tank 1's bottom valve")
  tab.click("Tank 1's vent")
  pump(tab, 272 - into_tank_3)
  move_hose(tab, "intake", "Tank 2's racking valve", "the water valve")
  pump(tab, 28)
  tab.click("Finish job")
}

test "an overfilled tank is traced to the run, and doing that over keeps the rinse" {
  set_time_limit(3m)
  tab = open_tab("/")
  tab.click("The night shift")
  tab.click("Lever to drain")
  couple(tab, "outlet", "Tank 3's bottom valve")
  start_rinsing(tab)
  wait(6100ms)
  tab.click("Stop pump")
  move_hose(tab, "intake", "the water valve", "Tank 2's racking valve")
  for label in ["Tank 2's vent", "Tank 3's vent", "Tank 3's bottom valve"] { tab.click(label) }
  pump(tab, 28)
  tab.click("Lever to tank")
  fill_both_tanks(tab, 205)
  expect tab.texts(css(".summary")) == ["You racked 295 of 300 L of Pinot Noir."]
  expect tab.count(css(".verdict .earned")) == 2
  expect tab.texts(css(".losses h3")) == ["5 L of Pinot Noir overflowed from Tank 3"]
  expect tab.texts(css(".cause")) == ["Step 18: Started the pump"]
  steps = tab.texts(css(".steps li"))
  expect steps[2] == "Coupled the outlet hose to Tank 3's bottom valve"
  expect steps[17] == "Started the pump · 205 L pumped · 5 L went wrong"

  tab.click("Redo from step 18")
  expect tab.is_visible("Start pump") and tab.attribute("Lever to tank", "aria-pressed") == "true"
  expect tab.texts(css(".reading > *")) == ["Next out: Pinot Noir"]
  expect tab.texts(css(".board-two p")) == ["272 L Pinot Noir, 38 L sediment"]
  expect tally(tab) == ["58 L", "0 L"]
  fill_both_tanks(tab, 200)
  expect tab.count(css(".verdict .earned")) == 3 and tab.count(css(".cause")) == 0
}

test "a halted exercise has a debrief too, with what was lost before the halt" {
  tab = open_uncoached()
  start_rinsing(tab)
  tab.click("Tank 3's racking valve")
  wait(500ms)
  tab.click("The water valve")
  tab.click("See the debrief")
  expect tab.texts(css(".losses h3"))
    == ["The exercise was stopped", "2 L of Chardonnay poured out of Tank 3's racking valve"]
  expect tab.texts(css(".cause"))
    == ["Step 5: Closed the water valve", "Step 4: Opened Tank 3's racking valve"]
  tab.click("Try this job again")
  expect tally(tab) == ["0 L", "0 L"]
}

test "the job can't be finished while anything flows, and the page says why" {
  tab = open_uncoached()
  start_rinsing(tab)
  tab.click("Finish job")
  expect tab.is_visible("Stop the pump before you finish.")
  tab.click("Stop pump")
  tab.click("Tank 1's bottom valve")
  tab.click("Finish job")
  expect tab.is_visible("Close Tank 1's bottom valve before you finish.")
    and tab.count(css(".report")) == 0
}

test "Redo brings back the cellar from before that step, even after an Undo on a running pump" {
  tab = open_uncoached()
  start_rinsing(tab)
  wait(1100ms)
  tab.click("Check Tank 2")
  wait(1s)
  tab.click("Undo")
  pump(tab, 4)
  tab.click("Tank 1's racking valve")
  wait(1100ms)
  pump(tab, 5)
  tab.click("Tank 1's racking valve")
  tab.click("Finish job")
  expect tab.texts(css(".cause"))[0] == "Step 7: Opened Tank 1's racking valve"
  tab.click("Redo from step 7")
  wait(3s)
  expect tally(tab) == ["9 L", "0 L"]
  expect tab.texts(css(".board-one p")) == ["200 L Pinot Noir, 30 L sediment"]
}

test "the debrief says why its bar has more than the batch, and the floor has its row" {
  tab = open_tab("/")
  tab.click("A tight fit")
  tab.click("Tank 1's racking valve")
  wait(2100ms)
  tab.click("Tank 1's racking valve")
  tab.click("Finish job")
  expect tab.texts(css(".summary")) == ["You racked 0 of 240 L of Chardonnay."]
  expect tab.texts(css(".fates li")) == ["Still on its sediment: 240 L", "On the floor: 10 L"]
  expect tab.texts(css(".taken")) == [
    "That's 10 L more than the batch, because you also took some Chardonnay that had no need to move.",
  ]
  expect tab.texts(css(".accounts tbody tr"))[..4]
    == ["Chardonnay 470 470", "Tank 1 230 220", "Tank 2 240 240", "Floor 0 10"]
}

test "wine in the wrong tank, through an unrinsed line and left behind is each traced to its step" {
  set_time_limit(2m)
  tab = open_uncoached()
  couple(tab, "intake", "Tank 1's racking valve")
  couple(tab, "outlet", "Tank 3's bottom valve")
  for label in [
    "Tank 1's racking valve",
    "Tank 1's vent",
    "Tank 3's bottom valve",
    "Tank 3's vent",
  ] {
    tab.click(label)
  }

  pump(tab, 28)
  tab.click("Lever to tank")
  pump(tab, 4)
  move_hose(tab, "outlet", "Tank 3's bottom valve", "Tank 2's bottom valve")
  tab.click("Tank 2's vent")
  pump(tab, 7)
  tab.click("Finish job")
  expect tab.texts(css(".fates li")) == [
    "Racked: 7 L",
    "Still on its sediment: 161 L",
    "In the hoses: 28 L",
    "In the wrong tank: 4 L",
  ]
  expect tab.texts(css(".losses h3")) == [
    "4 L of Pinot Noir went into Tank 3, which is for Chardonnay",
    "7 L of Pinot Noir went through an unrinsed line",
    "161 L of Pinot Noir was left in Tank 1",
    "28 L of Pinot Noir was left in the hoses",
  ]
  expect tab.texts(css(".cause")) == [
    "Step 2: Coupled the outlet hose to Tank 3's bottom valve",
    "Step 1: Coupled the intake hose to Tank 1's racking valve",
    "Step 19: Finished the job",
    "Step 19: Finished the job",
  ]
}

const wrong_tank_step = "Step 1: Coupled the intake hose to Tank 1's racking valve"
const wrong_tank_lesson = "That Chardonnay was drawn from Tank 1, but the tank to rack is Tank 2. Check which tank the intake is on before you pump."

// A tight fit, with the intake on the Chardonnay that's meant to stay where it is.
fn open_on_wrong_tank() -> BrowserTab {
  tab = open_tab("/")
  tab.click("A tight fit")
  couple(tab, "intake", "Tank 1's racking valve")
  for label in ["Tank 1's racking valve", "Tank 1's vent"] { tab.click(label) }
  tab
}

test "the job's kind of wine from the wrong tank is blamed on the intake, in the drain or spilled" {
  set_time_limit(2m)
  is_spilled = each(false, true)
  tab = open_on_wrong_tank()
  pump(tab, 28)
  if is_spilled { tab.click("Lever to tank") }
  pump(tab, 12)
  tab.click("Finish job")
  fate = if is_spilled { "was pumped onto the floor" } else { "went down the drain" }
  expect tab.texts(css(".losses h3"))[0] == "12 L of Chardonnay {fate}"
  expect tab.texts(css(".cause"))[0] == wrong_tank_step
  expect tab.texts(css(".losses article .muted"))[0] == wrong_tank_lesson
}

test "wine from the wrong tank and from the right one are told apart, in one run to the drain" {
  set_time_limit(2m)
  tab = open_on_wrong_tank()
  pump(tab, 10)
  move_hose(tab, "intake", "Tank 1's racking valve", "Tank 2's racking valve")
  tab.click("Tank 2's vent")
  pump(tab, 33)
  tab.click("Finish job")
  expect tab.texts(css(".losses h3"))[..2]
    == ["10 L of Chardonnay went down the drain", "5 L of Chardonnay went down the drain"]
  expect tab.texts(css(".cause"))[..2] == [wrong_tank_step, "Step 11: Started the pump"]
  expect tab.texts(css(".losses article .muted"))[..2] == [
    wrong_tank_lesson,
    "The lever was on the drain when the wine reached it. Slow down as the color changes.",
  ]
}

test "racked wine that's drawn out again and pumped away is blamed on the intake" {
  set_time_limit(2m)
  tab = open_uncoached()
  rinse(tab, 28)
  draw_off(tab, 128)
  tab.click("Lever to drain")
  move_hose(tab, "intake", "Tank 1's racking valve", "Tank 2's racking valve")
  pump(tab, 40)
  tab.click("Finish job")
  expect tab.count(css(".verdict .earned")) == 0
  expect tab.texts(css(".summary")) == ["You racked 60 of 200 L of Pinot Noir."]
  expect tab.texts(css(".losses h3")) == [
    "28 L of Pinot Noir went down the drain",
    "12 L of Pinot Noir went down the drain",
    "72 L of Pinot Noir was left in Tank 1",
    "28 L of Pinot Noir was left in the hoses",
  ]
  expect tab.texts(css(".cause"))[..2]
    == ["Step 23: Started the pump", "Step 21: Coupled the intake hose to Tank 2's racking valve"]
  expect tab.texts(css(".losses article .muted"))[1]
    .starts_with("That Pinot Noir was drawn from Tank 2, but the tank to rack is Tank 1.")
}

test "wine that's pumped into the tub is blamed on the outlet, and is in the wrong tank" {
  set_time_limit(2m)
  tab = open_uncoached()
  rinse(tab, 28)
  pump(tab, 28)
  move_hose(tab, "outlet", "Tank 2's bottom valve", "the water valve")
  tab.click("Lever to tank")
  pump(tab, 5)
  tab.click("Finish job")
  expect tab.texts(css(".losses h3"))[0] == "5 L of Pinot Noir went into the rinse water"
  expect tab.texts(css(".cause"))[0] == "Step 17: Coupled the outlet hose to the water valve"
  expect tab.texts(css(".fates li"))
    == ["Still on its sediment: 167 L", "In the hoses: 28 L", "In the wrong tank: 5 L"]
}
