import test_tabs { BrowserTab, becomes_true, css, open_tab, wait }
import ./colors { color_of }
import ./page_helpers {
  couple, earn_three_stars, follow_hint, follow_hints_until, open_uncoached, pump, spill,
  start_rinsing, tally,
}
import ./words { capitalized }

with test_tabs

test "someone who only presses what's highlighted racks the wine perfectly, even on Fast" {
  set_time_limit(2m)
  tab = open_tab("/")
  tab.click("Fast")
  follow_hints_until(tab, "Debrief")
  expect tab.has_text(css(".verdict h2"), "Not a drop lost")
}

test "the coach names the valve to move a hose to, and the stage" {
  tab = open_tab("/")
  follow_hints_until(tab, "Stop the pump. The line is running clear.")
  expect tally(tab) == ["28 L", "0 L"]
  follow_hint(tab)
  follow_hint(tab)
  expect tab.has_text(css(".advice"), "Move the intake hose to Tank 1's racking valve.")
  expect tab.texts(css("[aria-current=step]")) == ["Rack"]
}

test "an outlet that's on the water valve is hung on its stand, and not sent to a tank" {
  set_time_limit(2m)
  tab = open_tab("/")
  tab.click("Check Tank 2")
  tab.click("Check Tank 3")
  couple(tab, "outlet", "the water valve")
  expect tab.texts(css(".advice")) == ["Hang the outlet hose on its stand, out of the way."]
  earn_three_stars(tab)
}

test "the coach stops at a full tank in the night shift, whose hoses are black until the debrief" {
  set_time_limit(4m)
  tab = open_tab("/")
  tab.click("The night shift")
  tab.click("Coach me")
  tab.click("Fast")
  follow_hints_until(tab, "Tank 1 is full!")
  expect tab.texts(css(".advice")) == ["Stop the pump. Tank 1 is full!"]
  expect tab.texts(css(".board p"))[1..3] == ["320 L Pinot Noir", "132 L Pinot Noir, 38 L sediment"]
  expect tab.count(css(".liter")) == 0 and tab.count(css("path[stroke='#0f0f11']")) == 2
  earn_three_stars(tab)
  rows = tab.texts(css(".accounts tbody tr"))
  expect rows.has("Tank 3 0 160") and rows.has("Tub 240 192")
  expect tab.count(css(".liter")) == 28
  expect tab.count(css(".liter[stroke='{color_of(:water)}']")) == 20
  expect tab.count(css(".liter[stroke='{color_of(:sediment)}']")) == 8
}

test "the coach slows the pump as a change nears, until it's switched off" {
  tab = open_tab("/")
  follow_hints_until(tab, "water in 5 L")
  expect tab.is_visible("The coach slowed it to 1 L a second")
  tab.click("Coach me")
  expect tab.is_visible("Running at 5 L a second") and tab.count(css(".hinted")) == 0
}

// Rinses until the pump cuts out, with the outlet on this valve, and then turns the coach on.
fn run_tub_dry(tab: BrowserTab, outlet: Str) {
  couple(tab, "outlet", outlet)
  tab.click("Fast")
  start_rinsing(tab)
  wait(13s)
  expect tab.is_visible("Cut out: nothing to draw")
  tab.click("Coach me")
}

test "once the tub is dry the coach says to go back, and from there the job can be done right" {
  set_time_limit(3m)
  tab = open_uncoached()
  tab.click("Check Tank 2")
  tab.click("Check Tank 3")
  run_tub_dry(tab, "Tank 2's bottom valve")
  expect tab.texts(css(".advice")) == [
    "The water has run out, and this job needs more. Go back by Undo, to before it was wasted, or Start over.",
  ]
  expect tab.texts(css(".hinted")) == ["Undo"]
  tab.click("Undo")
  expect tab.texts(css(".board-tub p")) == ["240 L water"]
  follow_hints_until(tab, "Debrief")
  expect tab.count(css(".verdict .earned")) == 3
}

test "the coach says at once that the water has run out, but has a leak and the pump stopped first" {
  set_time_limit(2m)
  tab = open_uncoached()
  tab.click("Fast")
  start_rinsing(tab)
  wait(12020ms)
  tab.click("Tank 1's racking valve")
  tab.click("Coach me")
  for advised in ["Close Tank 1's racking valve, which has no hose on it!", "Stop the pump."] {
    expect tab.has_text(css(".advice"), "run out, and this job needs more. {advised} Then go back")
    follow_hint(tab)
  }

  expect tab.texts(css(".hinted")) == ["Undo"]

  // The learner needn't go back.
  tab.click("Finish job")
  expect tab.has_text(css(".summary"), "You racked 0 of 200 L")
}

test "a dry tub is no matter where sediment can push the last of the wine" {
  set_time_limit(3m)
  tab = open_tab("/")
  tab.click("Deep sediment")
  run_tub_dry(tab, "Tank 1's bottom valve")
  expect tab.has_text(css(".advice"), "Check Tank 1")
  always(
    () => not tab.has_text(css("main"), "The water has run out"),
    () => follow_hints_until(tab, "Debrief"),
  )
  expect tab.count(css(".verdict .earned")) == 3
}

fn is_told_to_close(tab: BrowserTab, valve: Str) -> Bool {
  tab.texts(css(".advice")) == ["Close {valve}. There's no hose on it!"]
    and tab.attribute(css(".hinted"), "aria-label") == capitalized(valve)
}

test "an open valve with no hose is closed first, though its tank is empty" {
  set_time_limit(2m)
  tab = open_tab("/")
  tab.click("Fast")
  follow_hints_until(tab, "Open Tank 2's bottom valve")
  tab.click("Tank 2's racking valve")
  expect is_told_to_close(tab, "Tank 2's racking valve")
  follow_hints_until(tab, "Everything is closed")
  expect tally(tab)[1] == "0 L"
  earn_three_stars(tab)
}

test "the advice to close a valve, and its ring, stay while it pours by fits and starts" {
  set_time_limit(2m)
  tab = open_tab("/")
  follow_hints_until(tab, "The Pinot Noir is going across")
  expect becomes_true(5s, () => tab.texts(css(".board-two p")) == ["10 L Pinot Noir"])
  tab.click("Tank 2's racking valve")

  // The coach slows the pump, so it takes 20 s to reach the valve and 5 s more to spill 5 L.
  for _ in 0..255 {
    expect is_told_to_close(tab, "Tank 2's racking valve")
    wait(100ms)
  }

  expect tally(tab)[1] == "5 L"
}

test "of two open valves with no hose, the older is closed first, though only the other pours" {
  tab = open_tab("/")
  tab.click("Tank 2's racking valve")
  tab.click("Tank 1's racking valve")
  wait(2100ms)
  expect tally(tab) == ["0 L", "10 L"] and is_told_to_close(tab, "Tank 2's racking valve")
  tab.click("Tank 2's racking valve")
  expect is_told_to_close(tab, "Tank 1's racking valve")
}

test "once the tub has poured dry, the coach says to go back and not to close its valve" {
  set_time_limit(2m)
  tab = open_tab("/")
  tab.click("The water valve")
  wait(49s)
  expect tally(tab) == ["0 L", "240 L"]
  expect tab.has_text(css(".advice"), "needs more. Go back by Undo")
  expect tab.texts(css(".hinted")) == ["Undo"]
}

// Follows the coach until a tank's board reads so. It mustn't say to be ready to stop before that.
fn follow_unwarned(tab: BrowserTab, board: Literal, contents: Str) {
  while tab.texts(css(board)) != [contents] {
    expect not tab.has_text(css(".advice"), "ready to stop")
    if tab.count(css(".hinted")) == 0 { wait(50ms) } else { tab.click(css(".hinted")) }
  }
}

// The pump runs slowly with this warning for 5 s, and then the coach says to stop.
fn expect_warning(tab: BrowserTab, warning: Str) {
  for _ in 0..10 {
    expect tab.is_visible("The coach slowed it to 1 L a second")
    expect tab.texts(css(".advice")) == [warning]
    wait(500ms)
  }

  expect tab.has_text(css(".advice"), "Stop the pump.")
}

test "after a spill of sediment, the coach warns before the wine follows the rest of it" {
  set_time_limit(3m)
  tab = open_tab("/")
  spill(tab, "Tank 1's bottom valve", 10)
  tab.click("Sweep the floor")
  tab.click("Fast")
  follow_hints_until(tab, "The wine is below the racking valve")
  follow_unwarned(tab, ".board-one p", "10 L Pinot Noir, 5 L sediment")
  expect_warning(
    tab,
    "The sediment is nearly off. Be ready to stop the pump, since the last of the Pinot Noir needs another rinse.",
  )
  earn_three_stars(tab)
  rows = tab.texts(css(".accounts tbody tr"))
  expect rows.has("Drain 0 30") and rows.has("Tub 240 156")
}

test "the coach warns before the wine follows a stray wine that lies on top of it" {
  set_time_limit(4m)
  tab = open_tab("/")
  tab.click("The night shift")
  couple(tab, "outlet", "Tank 2's bottom valve")
  couple(tab, "intake", "Tank 1's bottom valve")
  for label in [
    "Tank 1's bottom valve",
    "Tank 2's bottom valve",
    "Tank 1's vent",
    "Tank 2's vent",
  ] {
    tab.click(label)
  }

  pump(tab, 80)
  tab.click("Coach me")
  tab.click("Fast")
  follow_unwarned(tab, ".board-two p", "52 L Pinot Noir, 5 L Syrah, 43 L sediment")
  expect tab.texts(css(".board-three p")) == ["60 L Pinot Noir"]
  expect_warning(
    tab,
    "Be ready to stop the pump, since a late stop would draw Pinot Noir from Tank 2 into an unrinsed line.",
  )
  expect tab.texts(css(".board-two p")) == ["52 L Pinot Noir, 43 L sediment"]
}
