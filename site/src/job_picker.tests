import test_tabs { css, open_tab, wait }
import ./page_helpers { open_uncoached, start_rinsing, tally }

with test_tabs

test "a later job starts without the coach, and the last one's hoses are opaque" {
  tab = open_tab("/")
  tab.click("The night shift")
  expect not tab.is_checked("Coach me") and tab.count(css(".liter")) == 0
  expect tab.texts(css(".board-two p")) == ["300 L Pinot Noir, 38 L sediment"]
  tab.click("First racking")
  expect tab.is_checked("Coach me") and tab.count(css(".liter")) == 28
}

test "leaving a job that's under way asks first, and the pump waits for the answer" {
  tab = open_uncoached()
  start_rinsing(tab)
  tab.click("A tight fit")
  wait(10s)
  tab.click("Keep going")
  expect tally(tab) == ["0 L", "0 L"]
  wait(1s)
  expect tally(tab) == ["5 L", "0 L"]
  tab.click("A tight fit")
  tab.click("Give it up")
  expect tab.has_text(css(".brief"), "Rack the Chardonnay") and tally(tab) == ["0 L", "0 L"]
}
