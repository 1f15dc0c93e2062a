import test_tabs { BrowserTab, css, role, wait }
import ./page_helpers { couple, place_of, open_uncoached, pump, rinse, start_rinsing, tally }

with test_tabs

test "Undo takes back a move, and all that flowed after it" {
  tab = open_uncoached()
  expect tab.is_disabled("Undo")
  tab.click("Tank 1's racking valve")
  wait(3s)
  tab.click("Undo")
  wait(3s)
  expect tally(tab) == ["0 L", "0 L"] and tab.is_disabled("Undo")
  expect tab.texts(css(".board-one p")) == ["200 L Pinot Noir, 30 L sediment"]
}

test "Undo passes over a stop, and takes back the run before it" {
  set_time_limit(2m)
  tab = open_uncoached()
  rinse(tab, 28)
  pump(tab, 40)
  expect tally(tab) == ["68 L", "0 L"]
  expect tab.texts(css(".board-one p")) == ["160 L Pinot Noir, 30 L sediment"]
  tab.click("Undo")
  wait(3s)
  expect tally(tab) == ["28 L", "0 L"] and tab.is_visible("Start pump")
  expect tab.texts(css(".board-one p")) == ["200 L Pinot Noir, 30 L sediment"]
  for label in [
    "Tank 1's racking valve",
    "Tank 1's vent",
    "Tank 2's vent",
    "Tank 2's bottom valve",
  ] {
    expect tab.is_checked(label)
  }

  // The rinse's own stop is still among the steps.
  tab.click("Finish job")
  expect tab.texts(css(".steps li"))[3..5] == ["Started the pump · 28 L pumped", "Stopped the pump"]
}

test "moving a hose from one valve to another is one move to undo" {
  tab = open_uncoached()
  couple(tab, "intake", "the water valve")
  couple(tab, "intake", "Tank 1's racking valve")
  tab.click("Undo")
  expect place_of(tab, "intake") == "It's on the water valve."
}

test "going back from a halt leaves the pump off, and Undo goes on from there" {
  tab = open_uncoached()
  start_rinsing(tab)
  wait(1100ms)
  tab.click("The water valve")
  expect tab.count(role(:alert)) == 1
  tab.click("Take that step back")
  wait(3s)
  expect tab.count(role(:alert)) == 0 and tally(tab) == ["5 L", "0 L"]
  tab.click("Undo")
  expect tally(tab) == ["0 L", "0 L"]
}

test "starting over stops the pump and any leak, and empties the hand" {
  tab = open_uncoached()
  start_rinsing(tab)
  tab.click("Tank 1's racking valve")
  tab.click("Move the outlet hose")
  wait(1s)
  tab.click("Start over")
  tab.click("Give it up")
  wait(3s)
  expect tally(tab) == ["0 L", "0 L"] and tab.count(css(".socket")) == 0
  expect tab.is_disabled("Undo")
}

test "starting over leaves the coach off, and puts back the speed and the checks" {
  tab = open_uncoached()
  for label in ["Fast", "Check Tank 2", "Start over", "Give it up"] { tab.click(label) }
  expect not tab.is_checked("Coach me") and tab.attribute("Steady", "aria-pressed") == "true"
  expect tab.is_visible("Check Tank 2")
}

test "starting over asks first after a halt, since that step can still be taken back" {
  tab = open_uncoached()
  start_rinsing(tab)
  wait(1100ms)
  tab.click("The water valve")
  tab.click("Start over")
  tab.click("Keep going")
  tab.click("Take that step back")
  expect tally(tab) == ["5 L", "0 L"]
}

test "the browser asks before a reload would lose an attempt" {
  tab = open_uncoached()
  start_rinsing(tab)
  tab.reload()
  expect tab.browser_messages() == ["Leave site?"]
}

table Phase      | is_at_stake: Bool {
  untouched      | false
  resting        | true
  pumping        | true
  halted         | true
  halt_debriefed | false
  finished       | false
  redone         | true
}

fn open_at(phase: Phase) -> BrowserTab {
  tab = open_uncoached()
  if phase != :untouched { start_rinsing(tab) }
  clicks: List<Text> = match phase {
    :untouched | :pumping => []
    :resting => ["Stop pump"]
    :halted => ["The water valve"]
    :halt_debriefed => ["The water valve", "See the debrief"]
    :finished => ["Stop pump", "Finish job"]
    :redone => ["Stop pump", "Finish job", "Redo from step 5"]
  }

  for label in clicks { tab.click(label) }
  tab
}

table ways_out(phase: Phase) -> List<Text> {
  :untouched                   => ["Reload", "A tight fit"]
  :halt_debriefed or :finished => ["Reload", "A tight fit", "Try this job again", "Next job: A tight fit"]
  else                         => ["Reload", "A tight fit", "Start over"]
}

test "each way out asks first, from the first move until the debrief, and only then" {
  set_time_limit(3m)
  phase = Phase.all[each(0..Phase.all.size)]
  way_out = ways_out(phase)[each(0..ways_out(phase).size)]
  tab = open_at(phase)
  if way_out == "Reload" {
    tab.reload()
    expect tab.browser_messages().has("Leave site?") == phase.is_at_stake
  } else {
    tab.click(way_out)
    expect tab.is_visible("Give up this attempt?") == phase.is_at_stake
  }
}
