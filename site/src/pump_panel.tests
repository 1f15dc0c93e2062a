import test_tabs { BrowserTab, css, open_tab, role, wait }
import ./page_helpers { couple, open_uncoached, pump, start_rinsing, tally }

with test_tabs

const rose = "#f5959c"
const water = "#62c3ec"

fn colors(tab: BrowserTab, selector: Str, attribute: Str, positions: [Int]) -> List<Text> {
  positions.map(n => tab.attribute(css("{selector}:nth-of-type({n})"), attribute) else "")
}

test "water follows the rosé down the hoses and into the glass" {
  tab = open_uncoached()
  start_rinsing(tab)
  wait(5100ms)
  tab.click("Stop pump")
  wait(5s)
  expect tally(tab) == ["25 L", "0 L"]
  expect tab.texts(css(".reading > *")) == ["Next out: rosé", "water in 3 L"]
  expect colors(tab, ".glass > .cell", "fill", [1, 3, 4, 6]) == [rose, rose, water, water]
  expect colors(tab, ".glass > .cell", "x", [1, 6]) == ["192", "22"]

  // A hose's first two paths are its shadow and its wall.
  expect colors(tab, ".hose-outlet .liter", "stroke", [3, 5, 6, 18]) == [rose, rose, water, water]
  for _ in 0..3 { tab.click("Pump 1 L") }
  expect tab.texts(css(".reading > *")) == ["Next out: water"]
}

test "dry hoses have air in the glass, and nothing leaves them until they're full" {
  tab = open_tab("/")
  tab.click("Deep sediment")
  couple(tab, "intake", "the water valve")
  tab.click("The water valve")
  expect tab.texts(css(".reading > *")) == ["Next out: air"]
  pump(tab, 23)
  expect tab.texts(css(".reading > *")) == ["Next out: air", "water in 5 L"]
  pump(tab, 5)
  expect tab.texts(css(".reading > *")) == ["Next out: water"]
  expect tab.texts(css(".board-tub p")) == ["212 L water"] and tally(tab) == ["0 L", "0 L"]
}

test "the pump runs at the speed that it shows" {
  (speed, rate) = each(("Slow", 1), ("Steady", 5), ("Fast", 20))
  tab = open_uncoached()
  tab.click(speed)
  start_rinsing(tab)
  wait(1020ms)
  expect tab.is_visible("Running at {rate} L a second") and tally(tab) == ["{rate} L", "0 L"]
}

test "the pump says why it cut out" {
  tab = open_uncoached()
  tab.click("Start pump")
  wait(1s)
  expect tab.is_visible("Cut out: nothing to draw") and tab.is_visible("Start pump")
}

test "pumping from an unvented tank stops the exercise, and says why" {
  tab = open_uncoached()
  couple(tab, "intake", "Tank 1's racking valve")
  tab.click("Tank 1's racking valve")
  tab.click("Start pump")
  wait(5s)
  expect tab.has_text(role(:alert), "drawing from Tank 1 with its vent closed")
  expect tab.has_text(role(:alert), "Step 3: Started the pump")
  expect tab.attribute(css(".culprit"), "aria-label") == "Tank 1's vent"
  expect tab.count(css(".tank-one .crumpled")) == 1
  expect tally(tab) == ["0 L", "0 L"] and tab.is_disabled("Tank 1's vent")
}

test "sending the flow to a closed valve stops the exercise, and says why" {
  tab = open_uncoached()
  couple(tab, "outlet", "Tank 2's bottom valve")
  start_rinsing(tab)
  tab.click("Lever to tank")
  expect tab.has_text(role(:alert), "pushing against Tank 2's bottom valve, which is closed")
  expect tab.attribute(css(".culprit"), "aria-label") == "Tank 2's bottom valve"
}

test "a closed intake valve and an unvented receiving tank are each explained" {
  tab = open_uncoached()
  couple(tab, "intake", "the water valve")
  tab.click("Pump 1 L")
  expect tab.has_text(role(:alert), "pulling against the water valve, which is closed")
  tab.click("Take that step back")
  couple(tab, "outlet", "Tank 2's bottom valve")
  for label in ["The water valve", "Tank 2's bottom valve", "Lever to tank", "Start pump"] {
    tab.click(label)
  }

  expect tab.has_text(role(:alert), "pushing into Tank 2 with its vent closed")
}

test "a leak and the pump can run at the same time" {
  tab = open_uncoached()
  start_rinsing(tab)
  tab.click("Tank 3's bottom valve")
  tab.click("Tank 1's racking valve")
  wait(2100ms)
  expect tally(tab) == ["10 L", "20 L"] and tab.count(css(".stream")) == 3
}
