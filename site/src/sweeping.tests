// Sweeping the floor on the page. rules/sweep.tests has more of what it forgives.
import test_tabs { BrowserTab, css, open_blank_tab, open_tab, wait }
import ./page_helpers {
  couple, earn_three_stars, open_uncoached, pump, rack, set_up, spill, start_rinsing, tally,
}

with test_tabs

const sweep = "Sweep the floor"

fn open_spilled() -> BrowserTab {
  tab = open_uncoached()
  spill(tab, "The water valve", 10)
  tab
}

fn puddle_colors(tab: BrowserTab) -> (Int, Int) {
  (tab.count(css(".puddle[fill='#62c3ec']")), tab.count(css(".puddle[fill='#b01e45']")))
}

// The debrief's table from this row on.
fn rows_from(tab: BrowserTab, heading: Str) -> List<Text> {
  rows = tab.texts(css(".accounts tbody tr"))
  rows[(rows.find(heading) else panic("no such row"))..]
}

test "swept water leaves no puddle and no finding, and is in the drain's row" {
  set_time_limit(2m)
  tab = open_spilled()
  expect tally(tab) == ["0 L", "10 L"] and tab.count(css(".puddle")) == 1
  tab.click(sweep)
  expect tally(tab) == ["10 L", "0 L"] and tab.count(css(".puddle")) == 0
  expect tab.texts(css(".board-tub p")) == ["230 L water"] and tab.is_disabled(sweep)
  rack(tab)
  expect tab.count(css(".verdict .earned")) == 3 and tab.count(css(".cause")) == 0
  expect tab.texts(css(".steps li"))[..3]
    == ["Opened the water valve", "Closed the water valve", "Swept the floor"]
  expect rows_from(tab, "Water 240 240")[1..] == ["Tub 240 174", "Hoses 0 28", "Drain 0 38"]
}

test "after the old rosé is spilled and swept, the debrief doesn't say that no wine was spilled" {
  set_time_limit(2m)
  tab = open_uncoached()
  couple(tab, "intake", "the water valve")
  for label in ["Lever to tank", "The water valve"] { tab.click(label) }
  pump(tab, 30)
  expect tally(tab) == ["0 L", "30 L"]
  tab.click(sweep)
  earn_three_stars(tab)
  expect tab.texts(css(".losses .panel"))
    == ["Nothing that counts. You swept up what you spilled, and no tank's wine was lost."]
}

test "one Undo takes a sweep back, and the spill counts again" {
  set_time_limit(2m)
  tab = open_spilled()
  tab.click(sweep)
  tab.click("Undo")
  expect tally(tab) == ["0 L", "10 L"] and tab.count(css(".puddle")) == 1
  expect not tab.is_checked("The water valve")
  rack(tab)
  expect tab.count(css(".verdict .earned")) == 1
  expect tab.texts(css(".losses h3")) == ["10 L of water poured out of the water valve"]
  expect tab.texts(css(".cause")) == ["Step 1: Opened the water valve"]
}

test "there's no sweeping a dry floor, nor while anything flows, nor after a halt" {
  tab = open_uncoached()
  expect tab.is_disabled(sweep)
  tab.click("The water valve")
  wait(2100ms)
  expect tally(tab) == ["0 L", "10 L"] and tab.is_disabled(sweep)
  tab.click("The water valve")
  expect not tab.is_disabled(sweep)
  start_rinsing(tab)
  expect tab.is_disabled(sweep)
  tab.click("Stop pump")
  expect not tab.is_disabled(sweep)
  tab.click("The water valve")
  tab.click("Start pump")
  expect tab.is_visible("Exercise stopped") and tab.is_disabled(sweep)
}

test "a puddle of wine goes too, and only a later spill is drawn" {
  tab = open_spilled()
  spill(tab, "Tank 1's racking valve", 9)
  expect puddle_colors(tab) == (1, 1)
  tab.click(sweep)
  expect tally(tab) == ["19 L", "0 L"] and puddle_colors(tab) == (0, 0)
  spill(tab, "Tank 1's racking valve", 4)

  // A puddle's radius is 12, and 13 more for the square root of its liters.
  expect puddle_colors(tab) == (0, 1) and tab.attribute(css(".puddle"), "rx") == "38"
}

test "the debrief says why swept wine still counts, and doesn't for wine that's left lying" {
  set_time_limit(2m)
  tab = open_spilled()
  spill(tab, "Tank 1's racking valve", 9)
  tab.click(sweep)
  spill(tab, "Tank 1's racking valve", 4)
  tab.click("Finish job")
  expect tab.texts(css(".losses h3")) == [
    "9 L of Pinot Noir poured out of Tank 1's racking valve",
    "4 L of Pinot Noir poured out of Tank 1's racking valve",
    "187 L of Pinot Noir was left in Tank 1",
  ]
  expect tab.texts(css(".swept")) == [
    "You swept 9 L of a tank's wine into the drain. It still counts, since sweeping can't bring wine back.",
  ]
  expect tab.texts(css(".fates li"))[1..] == ["Down the drain: 9 L", "On the floor: 4 L"]

  tab.click("Redo from step 3")
  expect tally(tab) == ["0 L", "10 L"]
  spill(tab, "Tank 1's racking valve", 9)
  tab.click("Finish job")
  expect tab.count(css(".losses h3")) == 3 and tab.count(css(".swept")) == 0
}

test "in an own job, the coach earns three stars after sediment is spilled and swept" {
  set_time_limit(4m)
  tab = open_tab("/")
  set_up(tab, [])
  spill(tab, "Tank 1's bottom valve", 10)
  tab.click(sweep)
  earn_three_stars(tab)
  expect rows_from(tab, "Sediment 40 40")[1..3] == ["Tank 1 40 30", "Drain 0 10"]
  expect rows_from(tab, "Water 200 200")[1] == "Tub 200 120"
}

test "the floor can be swept on a phone, and the keys still work once the button is disabled" {
  set_time_limit(2m)
  tab = open_blank_tab()
  tab.add_touch_screen()
  tab.resize(390, 800)
  tab.visit("/")
  spill(tab, "The water valve", 10)
  tab.tap(sweep)
  expect tally(tab) == ["10 L", "0 L"] and not tab.overflows_horizontally(css("html"))
  tab.press("ctrl+z")
  expect tally(tab) == ["0 L", "10 L"]
}
