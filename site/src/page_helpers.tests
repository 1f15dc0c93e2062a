import test_tabs { BrowserTab, css }

pub fn couple(tab: BrowserTab, hose: Str, valve: Str) {
  tab.click("Move the {hose} hose")
  tab.click("Couple to {valve}")
}

pub fn place_of(tab: BrowserTab, hose: Str) -> Text? {
  tab.attribute(css("#grip-{hose}"), "aria-description")
}
