import test_tabs { css, wait }
import ./page_helpers { open_uncoached, start_rinsing, tally }

with test_tabs

test "the keys work the pump, its speed and the lever" {
  tab = open_uncoached()
  start_rinsing(tab)
  tab.press("3")
  wait(520ms)
  tab.press("p")
  tab.press("l")
  tab.press("n")
  tab.press("n")
  wait(1s)
  expect tally(tab) == ["10 L", "2 L"]
  tab.press("ctrl+z")
  expect tally(tab) == ["10 L", "1 L"]
}

test "the help says how long a rinse is, and that sediment undoes it" {
  tab = open_uncoached()
  tab.click("How to rack a wine")
  expect tab.has_text(css("dialog"), "pump at least 28 L of water in a row")
  expect tab.has_text(css("dialog"), "Sediment or another wine in the line calls for another rinse")
}

test "the cellar waits while the help is open, and its keys do nothing" {
  tab = open_uncoached()
  start_rinsing(tab)
  tab.click("How to rack a wine")
  expect tab.has_text(css("dialog"), "The hoses hold 28 liters")
  tab.press("l")
  wait(10s)
  tab.click("Got it")
  wait(1s)
  expect tally(tab) == ["5 L", "0 L"]
}
