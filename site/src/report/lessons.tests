// What the debrief says of wine that lies below the racking valve.
import test_tabs { BrowserTab, css }
import ../page_helpers {
  bottom_valve, draw_off, move_hose, open_small_job, open_uncoached, pump, rack, rinse,
  second_rinse, spill,
}

with test_tabs

fn expect_left(tab: BrowserTab, liters: Int, lesson: Str) {
  expect tab.texts(css(".losses h3")) == ["{liters} L of Pinot Noir was left in Tank 1"]
  expect tab.texts(css(".losses article .muted")) == [lesson]
  expect tab.count(css(".verdict .earned")) == 1
}

test "on 10 L of sediment, the lesson tells of the bottom valve and the second rinse" {
  set_time_limit(2m)
  tab = open_small_job(10)
  rack(tab, liters: 80)
  expect_left(tab, 20, "{bottom_valve} {second_rinse}")
}

test "doing as that lesson says earns three stars" {
  set_time_limit(2m)
  tab = open_small_job(10)
  rinse(tab, 28)
  draw_off(tab, 80)
  move_hose(tab, "intake", "Tank 1's racking valve", "Tank 1's bottom valve")
  pump(tab, 10)
  move_hose(tab, "intake", "Tank 1's bottom valve", "the water valve")
  pump(tab, 18)
  tab.click("Lever to drain")
  pump(tab, 10)
  move_hose(tab, "intake", "the water valve", "Tank 1's bottom valve")
  pump(tab, 20)
  move_hose(tab, "intake", "Tank 1's bottom valve", "the water valve")
  pump(tab, 8)
  tab.click("Lever to tank")
  pump(tab, 20)
  tab.click("Finish job")
  expect tab.count(css(".verdict .earned")) == 3
  expect tab.texts(css(".accounts tbody tr")).has("Tub 200 116")
}

test "with no sediment, the lesson tells of the bottom valve and of no second rinse" {
  set_time_limit(2m)
  tab = open_small_job(0)
  rack(tab, liters: 70)
  expect_left(tab, 30, bottom_valve)
}

test "on 30 L of sediment, the lesson is to keep pumping" {
  set_time_limit(2m)
  tab = open_uncoached()
  rack(tab, liters: 190)
  expect_left(tab, 10, "Keep pumping until there's nothing in the tank but sediment.")
}

test "after a spill of sediment, the lesson goes by what's left" {
  set_time_limit(2m)
  tab = open_uncoached()
  spill(tab, "Tank 1's bottom valve", 10)
  tab.click("Sweep the floor")
  rack(tab, liters: 190)
  expect_left(tab, 10, "{bottom_valve} {second_rinse}")
}
