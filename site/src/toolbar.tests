import test_tabs { css, role, wait }
import ./page_helpers { couple, place_of, open_uncoached, start_rinsing, tally }

with test_tabs

test "Undo takes back a move, and all that flowed after it" {
  tab = open_uncoached()
  expect tab.is_disabled("Undo")
  tab.click("Tank 1's racking valve")
  wait(3s)
  tab.click("Undo")
  wait(3s)
  expect tally(tab) == ["0 L", "0 L"] and tab.is_disabled("Undo")
  expect tab.texts(css(".board-one p")) == ["200 L Pinot Noir, 30 L sediment"]
}

test "moving a hose from one valve to another is one move to undo" {
  tab = open_uncoached()
  couple(tab, "intake", "the water valve")
  couple(tab, "intake", "Tank 1's racking valve")
  tab.click("Undo")
  expect place_of(tab, "intake") == "It's on the water valve."
}

test "going back from a halt leaves the pump off, and Undo goes on from there" {
  tab = open_uncoached()
  start_rinsing(tab)
  wait(1100ms)
  tab.click("The water valve")
  expect tab.count(role(:alert)) == 1
  tab.click("Take that step back")
  wait(3s)
  expect tab.count(role(:alert)) == 0 and tally(tab) == ["5 L", "0 L"]
  tab.click("Undo")
  expect tally(tab) == ["0 L", "0 L"]
}

test "starting over stops the pump and any leak, and empties the hand" {
  tab = open_uncoached()
  start_rinsing(tab)
  tab.click("Tank 1's racking valve")
  tab.click("Move the outlet hose")
  wait(1s)
  tab.click("Start over")
  tab.click("Give it up")
  wait(3s)
  expect tally(tab) == ["0 L", "0 L"] and tab.count(css(".socket")) == 0
  expect tab.is_disabled("Undo")
}

test "starting over asks first after a halt, since that step can still be taken back" {
  tab = open_uncoached()
  start_rinsing(tab)
  wait(1100ms)
  tab.click("The water valve")
  tab.click("Start over")
  tab.click("Keep going")
  tab.click("Take that step back")
  expect tally(tab) == ["5 L", "0 L"]
}

test "the browser asks before a reload would lose an attempt" {
  tab = open_uncoached()
  start_rinsing(tab)
  tab.reload()
  expect tab.browser_messages() == ["Leave site?"]
}
