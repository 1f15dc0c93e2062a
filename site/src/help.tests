import test_tabs { BrowserTab, css, open_tab, wait }
import ./page_helpers {
  bottom_valve, open_job, open_small_job, open_uncoached, second_rinse, spill, start_rinsing, tally,
}
import ./rules/samples { fridays_syrah }

with test_tabs

test "the cellar waits while the help is open, and its keys do nothing" {
  tab = open_uncoached()
  start_rinsing(tab)
  tab.click("How to rack a wine")
  expect tab.has_text(css("dialog"), "The hoses hold 28 liters")
  tab.press("l")
  wait(10s)
  tab.click("Got it")
  wait(1s)
  expect tally(tab) == ["5 L", "0 L"]
}

test "the help says how long a rinse is, and that sediment undoes it" {
  tab = open_uncoached()
  tab.click("How to rack a wine")
  expect tab.has_text(css("dialog"), "pump at least 28 L of water in a row")
  expect tab.has_text(css("dialog"), "Sediment or another wine in the line calls for another rinse")
}

fn help_says(tab: BrowserTab, liters: Int) -> Bool {
  tab.click("How to rack a wine")
  is_said = tab.has_text(css("dialog"), "The hoses hold {liters} liters")
    and tab.has_text(css("dialog"), "pump at least {liters} L of water in a row")
  tab.click("Got it")
  is_said
}

test "the help gives the hoses and the rinse of the job that's showing, in its debrief too" {
  set_time_limit(2m)
  tab = open_job(fridays_syrah())
  expect help_says(tab, 40)
  tab.click("Finish job")
  expect help_says(tab, 40)
  tab.click("First racking")
  expect help_says(tab, 28)
}

const racking_valve = "Rack. Move the intake to the wine's racking valve. Open both vents and both valves, and pump. Turn the lever to the tank when wine is next out."

fn help_on_racking(tab: BrowserTab) -> Text {
  tab.click("How to rack a wine")
  said = tab.texts(css("dialog ol li"))[3]
  tab.click("Got it")
  said
}

test "the help tells of the bottom valve just if some wine begins below the racking valve" {
  sediment = each(0, 1, 10, 29, 30, 31, 100)
  expect help_on_racking(open_small_job(sediment)) == match sediment {
    0 => "{racking_valve} {bottom_valve}"
    1..=29 => "{racking_valve} {bottom_valve} {second_rinse}"
    else => racking_valve
  }
}

test "the help goes by the sediment that the job began with, even after a spill of it" {
  tab = open_uncoached()
  expect help_on_racking(tab) == racking_valve
  spill(tab, "Tank 1's bottom valve", 10)
  tab.click("Sweep the floor")
  expect help_on_racking(tab) == racking_valve
}

test "the help mentions sweeping" {
  tab = open_tab("/")
  tab.click("How to rack a wine")
  expect tab.has_text(css("dialog"), "After a spill, stop the flow and sweep the floor")
}
