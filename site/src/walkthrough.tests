// README.md's "Rack a wine", step by step. Change the two together.
import test_tabs { BrowserTab, becomes_true, css, open_tab, wait }
import ./page_helpers { couple, tally }

with test_tabs

fn click_all(tab: BrowserTab, labels: [Str]) {
  for label in labels { tab.click(label) }
}

// Waits for the page to say this, and then takes half a second to react.
fn watch_for(tab: BrowserTab, words: Str) {
  expect becomes_true(1m, () => tab.has_text(css("main"), words))
  wait(500ms)
}

test "First racking goes just as README.md shows it" {
  set_time_limit(3m)
  tab = open_tab("/")
  expect tab.texts(css(".board-one p")) == ["200 L Pinot Noir, 30 L sediment"]
  click_all(tab, ["Check Tank 2", "Check Tank 3"])
  expect tab.texts(css(".board p"))[2..] == ["Empty", "290 L Chardonnay"]
  expect tab.has_text(css(".board-two"), "room for 260 L")

  couple(tab, "intake", "the water valve")
  couple(tab, "outlet", "Tank 2's bottom valve")

  click_all(tab, ["The water valve", "Start pump"])
  watch_for(tab, "Next out: water")
  expect tally(tab) == ["28 L", "0 L"]
  tab.click("Stop pump")

  tab.click("The water valve")
  couple(tab, "intake", "Tank 1's racking valve")
  click_all(tab, [
    "Tank 1's vent",
    "Tank 2's vent",
    "Tank 1's racking valve",
    "Tank 2's bottom valve",
  ])

  tab.click("Start pump")
  watch_for(tab, "Pinot Noir in 5 L")
  watch_for(tab, "Next out: Pinot Noir")
  tab.click("Lever to tank")

  watch_for(tab, "Cut out: nothing to draw")
  expect tab.texts(css(".board p"))[1..3] == ["30 L sediment", "172 L Pinot Noir"]

  tab.click("Tank 1's racking valve")
  couple(tab, "intake", "the water valve")
  click_all(tab, ["The water valve", "Start pump"])
  watch_for(tab, "Next out: water")
  click_all(tab, ["Lever to drain", "Stop pump"])

  click_all(tab, ["The water valve", "Tank 2's bottom valve", "Tank 1's vent", "Tank 2's vent"])
  expect tab.has_text(css(".advice"), "Everything is closed.")
  tab.click("Finish job")
  expect tab.texts(css(".verdict h2")) == ["Not a drop lost ★★★"]
  expect tab.texts(css(".summary")) == ["You racked 200 of 200 L of Pinot Noir."]
}
