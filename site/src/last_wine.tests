// What the help and the debrief say of wine that lies below the racking valve.
import test_tabs { BrowserTab, css, open_tab }
import ./own_jobs { sample }
import ./page_helpers { draw_off, move_hose, open_uncoached, pump, rack, rinse, spill }
import ./rules/code { code_of }
import ./rules/own_job { JobSheet }
import ./rules/samples { holding }

with test_tabs

const bottom_valve =
  "The racking valve leaves the last 30 L, and the bottom valve gives the remaining wine."

const second_rinse = "The sediment comes out first, and goes to the drain. Then rinse the line again, before you draw that wine. Have the lever on the tank just while wine is next out."
const racking_valve = "Rack. Move the intake to the wine's racking valve. Open both vents and both valves, and pump. Turn the lever to the tank when wine is next out."

// The form's own job, with 100 L of wine on this much sediment.
fn open_small_job(sediment: Int) -> BrowserTab {
  var sheet = JobSheet { ..sample, sediment }
  sheet.tanks[0] = holding(500, :pinot, 100)
  open_tab("/#{code_of(sheet)}")
}

fn help_on_racking(tab: BrowserTab) -> Text {
  tab.click("How to rack a wine")
  said = tab.texts(css("dialog ol li"))[3]
  tab.click("Got it")
  said
}

fn expect_left(tab: BrowserTab, liters: Int, lesson: Str) {
  expect tab.texts(css(".losses h3")) == ["{liters} L of Pinot Noir was left in Tank 1"]
  expect tab.texts(css(".losses article .muted")) == [lesson]
  expect tab.count(css(".verdict .earned")) == 1
}

test "on 10 L of sediment, the help and the lesson tell of the bottom valve and the second rinse" {
  set_time_limit(2m)
  tab = open_small_job(10)
  expect help_on_racking(tab) == "{racking_valve} {bottom_valve} {second_rinse}"
  rack(tab, liters: 80)
  expect_left(tab, 20, "{bottom_valve} {second_rinse}")
}

test "doing as they say earns three stars" {
  set_time_limit(2m)
  tab = open_small_job(10)
  rinse(tab, 28)
  draw_off(tab, 80)
  move_hose(tab, "intake", "Tank 1's racking valve", "Tank 1's bottom valve")
  pump(tab, 10)
  move_hose(tab, "intake", "Tank 1's bottom valve", "the water valve")
  pump(tab, 18)
  tab.click("Lever to drain")
  pump(tab, 10)
  move_hose(tab, "intake", "the water valve", "Tank 1's bottom valve")
  pump(tab, 20)
  move_hose(tab, "intake", "Tank 1's bottom valve", "the water valve")
  pump(tab, 8)
  tab.click("Lever to tank")
  pump(tab, 20)
  tab.click("Finish job")
  expect tab.count(css(".verdict .earned")) == 3
  expect tab.texts(css(".accounts tbody tr")).has("Tub 200 116")
}

test "with no sediment, they tell of the bottom valve and of no second rinse" {
  set_time_limit(2m)
  tab = open_small_job(0)
  expect help_on_racking(tab) == "{racking_valve} {bottom_valve}"
  rack(tab, liters: 70)
  expect_left(tab, 30, bottom_valve)
}

test "on 30 L of sediment, the help has no bottom valve and the lesson is to keep pumping" {
  set_time_limit(2m)
  tab = open_uncoached()
  expect help_on_racking(tab) == racking_valve
  rack(tab, liters: 190)
  expect_left(tab, 10, "Keep pumping until there's nothing in the tank but sediment.")
}

test "after a spill of sediment, the lesson goes by what's left and the help by the job" {
  set_time_limit(2m)
  tab = open_uncoached()
  spill(tab, "Tank 1's bottom valve", 10)
  tab.click("Sweep the floor")
  expect help_on_racking(tab) == racking_valve
  rack(tab, liters: 190)
  expect_left(tab, 10, "{bottom_valve} {second_rinse}")
}

test "the help tells of the bottom valve just if some wine begins below the racking valve" {
  sediment = each(0, 1, 29, 30, 31, 100)
  said = help_on_racking(open_small_job(sediment))
  expect said.contains(bottom_valve) == (sediment < 30)
  expect said.contains(second_rinse) == (0 < sediment < 30)
}
