import test_tabs { css, open_tab, wait }
import ./page_helpers { open_uncoached, rack, start_rinsing, tally }

with test_tabs

test "a later job starts without the coach, and the last one's hoses are opaque" {
  tab = open_tab("/")
  tab.click("The night shift")
  expect not tab.is_checked("Coach me") and tab.count(css(".liter")) == 0
  expect tab.texts(css(".board-two p")) == ["300 L Pinot Noir, 38 L sediment"]
  tab.click("First racking")
  expect tab.is_checked("Coach me") and tab.count(css(".liter")) == 28
}

test "leaving a job that's under way asks first, and the pump waits for the answer" {
  tab = open_uncoached()
  start_rinsing(tab)
  tab.click("A tight fit")
  wait(10s)
  tab.click("Keep going")
  expect tally(tab) == ["0 L", "0 L"]
  wait(1s)
  expect tally(tab) == ["5 L", "0 L"]
  tab.click("A tight fit")
  tab.click("Give it up")
  expect tab.has_text(css(".brief"), "Rack the Chardonnay") and tally(tab) == ["0 L", "0 L"]
}

test "the best result outlasts a worse one and a reload, and the next job is offered" {
  set_time_limit(2m)
  tab = open_uncoached()
  rack(tab, rinse_liters: 30, late_to_tank: 1)
  tab.click("Redo from step 13")
  tab.click("Finish job")
  expect tab.has_text(css(".verdict h2"), "Call the winemaker")
  tab.click("Next job: A tight fit")
  expect tab.has_text(css(".brief"), "Rack the Chardonnay")
  tab.reload()
  expect tab.attribute("First racking", "aria-description") == "Your best is 2 of 3 stars."
  expect tab.count(css("nav .earned")) == 2
}
