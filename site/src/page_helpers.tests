import test_tabs { BrowserTab, css, open_tab, wait }
import ./own_jobs { sample }
import ./rules/code { code_of }
import ./rules/own_job { JobSheet, OwnJob }
import ./rules/samples { fridays_syrah, holding }
import ./words { capitalized }

pub fn couple(tab: BrowserTab, hose: Str, valve: Str) {
  tab.click("Move the {hose} hose")
  tab.click("Couple to {valve}")
}

pub fn place_of(tab: BrowserTab, hose: Str) -> Text? {
  tab.attribute(css("#grip-{hose}"), "aria-description")
}

pub fn start_rinsing(tab: BrowserTab) {
  couple(tab, "intake", "the water valve")
  tab.click("The water valve")
  tab.click("Start pump")
}

// The liters in the drain, and on the floor.
pub fn tally(tab: BrowserTab) -> List<Text> { tab.texts(css(".tally b")) }

// Runs the pump for this many liters. It has to be set to Steady.
pub fn pump(tab: BrowserTab, liters: Int) {
  tab.click("Start pump")
  wait(200ms * liters + 100ms)
  tab.click("Stop pump")
}

// Opens a valve with no hose on it, and closes it after this many liters.
pub fn spill(tab: BrowserTab, valve: Str, liters: Int) {
  tab.click(valve)
  wait(200ms * liters + 100ms)
  tab.click(valve)
}

// Closes the valve that a hose is on, moves the hose, and opens its new valve.
pub fn move_hose(tab: BrowserTab, hose: Str, from: Str, to: Str) {
  tab.click(capitalized(from))
  couple(tab, hose, to)
  tab.click(capitalized(to))
}

// Racking by hand is `rinse`, `draw_off` and `push`, here and in rules/helpers.tests.

// Rinses with these liters, and opens the way from Tank 1 to Tank 2.
pub fn rinse(tab: BrowserTab, liters: Int) {
  couple(tab, "intake", "the water valve")
  couple(tab, "outlet", "Tank 2's bottom valve")
  tab.click("The water valve")
  pump(tab, liters)
  move_hose(tab, "intake", "the water valve", "Tank 1's racking valve")
  for label in ["Tank 1's vent", "Tank 2's vent", "Tank 2's bottom valve"] { tab.click(label) }
}

// Draws these liters through hoses of 28 L, and turns the lever to the tank this many liters after
// the first is next out.
pub fn draw_off(tab: BrowserTab, liters: Int, late: Int = 0) {
  pump(tab, 28 + late)
  tab.click("Lever to tank")
  pump(tab, liters - 28 - late)
}

// Pushes what's in those hoses out with water, and stops this many liters late.
pub fn push(tab: BrowserTab, late: Int = 0) {
  move_hose(tab, "intake", "Tank 1's racking valve", "the water valve")
  pump(tab, 28 + late)
}

// Racks these liters from Tank 1 into Tank 2, and finishes. 200 L is all of the first job's.
pub fn rack(
  tab: BrowserTab,
  liters: Int = 200,
  rinse_liters: Int = 28,
  late_to_tank: Int = 0,
  late_to_stop: Int = 0,
) {
  rinse(tab, rinse_liters)
  draw_off(tab, liters, late: late_to_tank)
  push(tab, late: late_to_stop)
  tab.click("Finish job")
}

// The page with its coach switched off, so that the pump keeps to the chosen speed.
pub fn open_uncoached() -> BrowserTab {
  tab = open_tab("/")
  tab.click("Coach me")
  tab
}

// Presses whatever is highlighted. If that's a hose, the place for it is highlighted next.
pub fn follow_hint(tab: BrowserTab) {
  if tab.count(css(".hinted")) == 0 { wait(500ms) } else { tab.click(css(".hinted")) }
}

pub fn follow_hints_until(tab: BrowserTab, words: Str) {
  for _ in 0..800 {
    if tab.has_text(css("main"), words) { return }
    follow_hint(tab)
  }

  expect tab.has_text(css("main"), words)
}

// Follows the coach to the debrief, on Fast.
pub fn earn_three_stars(tab: BrowserTab) {
  if not tab.is_checked("Coach me") { tab.click("Coach me") }
  tab.click("Fast")
  follow_hints_until(tab, "Debrief")
  expect tab.count(css(".verdict .earned")) == 3
}

// Friday's Syrah from rules/samples.tests, as it's typed: each field's label and its value.
pub const syrah_entries: List<(Text, Text)> = [
  ("Name", "Friday's Syrah"),
  ("Tank 1 capacity", "1000"), ("Tank 1 contents", "syrah"), ("Tank 1 liters", "800"),
  ("Tank 2 capacity", "600"), ("Tank 2 contents", ""),
  ("Tank 3 capacity", "1000"), ("Tank 3 contents", "syrah"), ("Tank 3 liters", "750"),
  ("Tank to rack", "0"), ("Sediment", "40"), ("Water in the tub", "200"),
  ("Intake hose", "15"), ("Outlet hose", "25"), ("Left in the hoses", "rose"),
]

// Saves Friday's Syrah, with these entries changed.
pub fn set_up(tab: BrowserTab, changes: [(Text, Text)]) {
  tab.click("Set up a job")
  for (label, text) in syrah_entries + changes { tab.type(label, text) }
  tab.click("Save and start")
}

// Changes one entry of the own job that's showing, and saves it.
pub fn edit_job(tab: BrowserTab, label: Str, text: Str) {
  tab.click("Edit job")
  tab.type(label, text)
  tab.click("Save and start")
}

// The jobs that are listed after the four, each with its stars.
pub fn own_listed(tab: BrowserTab) -> List<Text> { tab.texts(css("nav [aria-current]"))[4..] }

// The page as this job's link opens it.
pub fn open_job(own: OwnJob) -> BrowserTab { open_tab("/#{code_of(own)}") }

// A page whose browser has kept jobs with these names and stars, which are otherwise alike.
pub fn open_with_kept(kept: [(Text, Int)]) -> BrowserTab {
  tab = open_tab("/")
  items = kept.map(((name, stars)) => "\"{code_of(JobSheet { ..fridays_syrah(), name })}\":{stars}")
  tab.store(:local, "wine-own-jobs", "\{\"stars_by_code\":\{{items.join(",")}}}")
  tab.reload()
  tab
}

// The form's own job, with 100 L of wine on this much sediment.
pub fn open_small_job(sediment: Int) -> BrowserTab {
  var sheet = JobSheet { ..sample, sediment }
  sheet.tanks[0] = holding(500, :pinot, 100)
  open_job(sheet)
}

// What the help and the lesson both say of wine that lies below the racking valve.
pub const bottom_valve =
  "The racking valve leaves the last 30 L, and the bottom valve gives the remaining wine."

pub const second_rinse = "The sediment comes out first, and goes to the drain. Then rinse the line again, before you draw that wine. Have the lever on the tank just while wine is next out."
