import test_tabs { BrowserTab, css }

pub fn couple(tab: BrowserTab, hose: Str, valve: Str) {
  tab.click("Move the {hose} hose")
  tab.click("Couple to {valve}")
}

pub fn place_of(tab: BrowserTab, hose: Str) -> Text? {
  tab.attribute(css("#grip-{hose}"), "aria-description")
}

pub fn start_rinsing(tab: BrowserTab) {
  couple(tab, "intake", "the water valve")
  tab.click("The water valve")
  tab.click("Start pump")
}

// The liters in the drain, and on the floor.
pub fn tally(tab: BrowserTab) -> List<Text> { tab.texts(css(".tally b")) }
