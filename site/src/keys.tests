import test_tabs { BrowserTab, css, wait }
import ./page_helpers { open_uncoached, rinse, start_rinsing, tally }

with test_tabs

test "the keys work the pump, its speed and the lever" {
  tab = open_uncoached()
  start_rinsing(tab)
  tab.press("3")
  wait(520ms)
  tab.press("p")
  tab.press("l")
  tab.press("n")
  tab.press("n")
  wait(1s)
  expect tally(tab) == ["10 L", "2 L"]
  tab.press("ctrl+z")
  expect tally(tab) == ["10 L", "1 L"]
}

// Holds these keys down until the last has repeated a few times.
fn hold(tab: BrowserTab, keys: [Str]) {
  for key in keys { tab.key_down(key) }
  for _ in 0..3 { tab.key_repeat(keys[keys.size - 1]) }
  for key in reverse keys { tab.key_up(key) }
}

test "Ctrl+Z undoes one move, however long it's held" {
  set_time_limit(2m)
  tab = open_uncoached()
  rinse(tab, 28)
  tab.click("Start pump")
  wait(5700ms)
  tab.click("Lever to tank")
  wait(10s)
  tab.click("Stop pump")
  expect tab.texts(css(".board-one p")) == ["122 L Pinot Noir, 30 L sediment"]
  hold(tab, ["ctrl", "z"])
  wait(3s)
  expect tab.attribute("Lever to drain", "aria-pressed") == "true" and tab.is_visible("Start pump")
  expect tally(tab) == ["56 L", "0 L"]
  tab.click("Check Tank 2")
  expect tab.texts(css(".board p"))[1..] == ["172 L Pinot Noir, 30 L sediment", "Empty"]
}

// The first job, a few moves in and with the pump off.
fn open_rinsed() -> BrowserTab {
  tab = open_uncoached()
  start_rinsing(tab)
  wait(1100ms)
  tab.click("Stop pump")
  tab.click("Lever to tank")
  tab
}

test "holding any shortcut but the one for a liter does just what pressing it does" {
  set_time_limit(2m)
  once = commands.filter(command => command.id != :nudge)
  keys = once[each(0..once.size)].keys.replace("mod", "ctrl")
  pressed = open_rinsed()
  pressed.press(keys)
  expected = pressed.screen()
  held = open_rinsed()
  hold(held, keys.split('+').list())
  expect held.screen() == expected
}

test "holding a key on the Undo button undoes one move" {
  tab = open_rinsed()
  tab.focus("Undo")
  hold(tab, [each("enter", "space")])
  expect tab.attribute("Lever to drain", "aria-pressed") == "true" and tally(tab) == ["5 L", "0 L"]
}
