import test_tabs { BrowserTab, css, open_tab, wait }
import ../page_helpers { couple, place_of, start_rinsing }

with test_tabs

test "a hose is coupled with two clicks, and only free valves are offered" {
  tab = open_tab("/")
  couple(tab, "intake", "the water valve")
  expect place_of(tab, "intake") == "It's on the water valve."
  expect tab.count(css(".socket")) == 0 and tab.is_focused("Move the intake hose")
  tab.click("Move the outlet hose")
  expect tab.count(css(".socket")) == 6 and not tab.is_visible("Couple to the water valve")
}

test "a hose in hand is put back by Escape, or by a second click" {
  tab = open_tab("/")
  tab.click("Move the intake hose")
  expect tab.count(css(".socket")) == 7
  tab.press("escape")
  expect tab.count(css(".socket")) == 0
  tab.click("Move the intake hose")
  tab.click("Move the intake hose")
  expect tab.count(css(".socket")) == 0 and place_of(tab, "intake") == "It's on its stand."
}

test "taking a hose off an open valve lets it pour" {
  tab = open_tab("/")
  couple(tab, "intake", "the water valve")
  tab.click("The water valve")
  wait(2s)
  expect tab.texts(css(".tally b")) == ["0 L", "0 L"]
  tab.click("Move the intake hose")
  tab.click("Hang on its stand")
  wait(1100ms)
  expect tab.texts(css(".tally b")) == ["0 L", "5 L"]
}

fn start_dragging(tab: BrowserTab, hose: Str, to: Str) {
  tab.hover("Move the {hose} hose")
  tab.pointer_down()
  tab.point_at(to, 20.0, 40.0)
}

test "a hose is dragged to a free valve, and a drag that's given up changes nothing" {
  set_time_limit(2m)
  tab = open_tab("/")
  start_dragging(tab, "intake", "Tank 1's racking valve")
  tab.pointer_up()
  expect place_of(tab, "intake") == "It's on Tank 1's racking valve."
  expect tab.count(css(".socket")) == 0

  start_dragging(tab, "outlet", "Tank 1's racking valve")
  tab.pointer_up()
  expect place_of(tab, "outlet") == "It's on its stand."

  start_dragging(tab, "intake", "Tank 2's bottom valve")
  tab.press("escape")
  tab.pointer_up()
  expect place_of(tab, "intake") == "It's on Tank 1's racking valve."
  expect tab.count(css(".socket")) == 0
}

test "a hose that's dropped in its stand's ring isn't coupled to the valve beside it" {
  set_time_limit(2m)
  tab = open_tab("/")
  couple(tab, "outlet", "Tank 3's bottom valve")
  start_dragging(tab, "outlet", "Tank 3's racking valve")
  ring = tab.bounding_box("Hang on its stand")
  tab.point_at("Hang on its stand", ring.width * 0.25, ring.height * 0.25)
  tab.pointer_up()
  expect place_of(tab, "outlet") == "It's on its stand."
}

test "a halt in the middle of a drag puts the hose back" {
  set_time_limit(2m)
  tab = open_tab("/")
  couple(tab, "outlet", "Tank 2's bottom valve")
  start_rinsing(tab)
  at_rest = tab.attribute(css("#grip-intake"), "style")
  start_dragging(tab, "intake", "Tank 1's racking valve")
  expect tab.attribute(css("#grip-intake"), "style") != at_rest
  tab.press("l")
  tab.pointer_up()
  expect tab.count(css(".halt")) == 1 and tab.attribute(css("#grip-intake"), "style") == at_rest
}

test "a hose can be picked up while its valve's tooltip shows" {
  set_time_limit(2m)
  tab = open_tab("/")
  couple(tab, "intake", "Tank 1's bottom valve")
  tab.hover("Tank 1's bottom valve")
  wait(1s)
  expect tab.is_visible("Open Tank 1's bottom valve")
  tab.point_at("Move the intake hose", 22.0, 15.0)
  tab.pointer_down()
  tab.pointer_up()
  expect tab.is_visible("Hang on its stand")
}
