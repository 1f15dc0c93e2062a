import test_tabs { BrowserTab, css, open_tab, wait }
import ./page_helpers { earn_three_stars, own_listed, set_up, start_rinsing, tally }
import ./rules/code { code_of }
import ./rules/own_job { JobSheet }
import ./rules/samples { fridays_syrah }

with test_tabs

fn change(tab: BrowserTab, label: Str, text: Str) {
  tab.click("Edit job")
  tab.type(label, text)
  tab.click("Save and start")
}

// A page whose browser has kept jobs with these names and stars, which are otherwise alike.
fn open_with(kept: [(Text, Int)]) -> BrowserTab {
  tab = open_tab("/")
  items = kept.map(((name, stars)) => "\"{code_of(JobSheet { ..fridays_syrah(), name })}\":{stars}")
  tab.store(:local, "wine-own-jobs", "\{\"stars_by_code\":\{{items.join(",")}}}")
  tab.reload()
  tab
}

test "stars outlast a reload and an edit that changes nothing, but no other edit" {
  set_time_limit(5m)
  tab = open_tab("/")
  earn_three_stars(tab)
  set_up(tab, [])
  earn_three_stars(tab)
  tab.reload()
  expect tab.count(css("nav .earned")) == 6
  tab.click("Friday's Syrah")
  tab.click("Edit job")
  tab.click("Save and start")
  expect own_listed(tab) == ["Friday's Syrah ★★★"]
  change(tab, "Water in the tub", "199")
  expect own_listed(tab) == ["Friday's Syrah ☆☆☆"]
  expect tab.texts(css(".board-tub p")) == ["199 L water"]
  change(tab, "Water in the tub", "200")
  expect own_listed(tab) == ["Friday's Syrah ☆☆☆"]
  tab.click("Delete job")
  tab.click("Delete it")
  expect tab.attribute("First racking", "aria-current") == "page"
  tab.reload()
  expect own_listed(tab).is_empty() and tab.texts(css("nav button"))[0] == "First racking ★★★"
}

test "stars that were saved before there were own jobs are kept" {
  tab = open_tab("/")
  tab.store(:local, "wine-progress", `{"stars_by_job":{"first-racking":3,"night-shift":1}}`)
  tab.reload()
  set_up(tab, [])
  tab.reload()
  expect tab.texts(css("nav .stars")) == ["★★★", "☆☆☆", "☆☆☆", "★☆☆", "☆☆☆"]
}

test "an edited job keeps its place, unless it now matches another" {
  tab = open_with([("A", 1), ("B", 2), ("C", 3)])
  tab.click("A")
  change(tab, "Name", "D")
  expect own_listed(tab) == ["D ☆☆☆", "B ★★☆", "C ★★★"]
  change(tab, "Name", "C")
  expect own_listed(tab) == ["B ★★☆", "C ★★★"] and tab.attribute("C", "aria-current") == "page"
}

test "an edit that's refused or canceled changes nothing, and a new job is no edit" {
  tab = open_with([("A", 1)])
  tab.click("A")
  change(tab, "Water in the tub", "69")
  tab.click("Cancel")
  set_up(tab, [])
  expect own_listed(tab) == ["A ★☆☆", "Friday's Syrah ☆☆☆"]
}

test "an attempt that goes on after an edit has the old entries, and its stars aren't kept" {
  set_time_limit(3m)
  tab = open_tab("/")
  for label in ["Set up a job", "Save and start", "Tank 1's vent"] { tab.click(label) }
  change(tab, "Name", "Monday")
  tab.click("Keep going")
  earn_three_stars(tab)
  expect tab.is_visible("Debrief · Our racking")
  expect tab.texts(css(".summary")) == ["You racked 400 of 400 L of Pinot Noir."]
  expect own_listed(tab) == ["Monday ☆☆☆"]
}

test "deleting asks first, while time stands still, and leaves another job's attempt alone" {
  tab = open_with([("A", 1), ("B", 2)])
  tab.click("A")
  start_rinsing(tab)
  tab.click("Delete job")
  wait(10s)
  tab.click("Keep it")
  tab.click("Delete B")
  tab.click("Delete it")
  wait(1100ms)
  expect own_listed(tab) == ["A ★☆☆"] and tally(tab) == ["5 L", "0 L"]
  tab.click("Delete A")
  tab.click("Delete it")
  expect own_listed(tab).is_empty() and tab.has_text(css(".brief"), "Move the Pinot Noir")
  expect tab.is_checked("Coach me") and tally(tab) == ["0 L", "0 L"]
}

test "two tabs that save and delete at the same time lose nothing of each other's" {
  first = open_with([("A", 1), ("B", 2)])
  second = open_tab("/")
  first.click("A")
  first.click("Edit job")
  first.type("Name", "C")
  set_up(second, [])
  second.click("Delete B")
  second.click("Delete it")
  first.click("Save and start")
  for tab in [first, second] { expect own_listed(tab) == ["C ☆☆☆", "Friday's Syrah ☆☆☆"] }
}

test "what the browser kept is listed only if the form would take it" {
  tab = open_with([("A", 1), ("B", 2)])
  kept = tab.stored(:local, "wine-own-jobs") else ""
  tab.store(:local, "wine-own-jobs", kept.replace("\":1", "0\":1"))
  tab.reload()
  expect own_listed(tab) == ["B ★★☆"]
  tab.store(:local, "wine-own-jobs", "[")
  tab.reload()
  expect own_listed(tab).is_empty() and tab.has_text(css(".brief"), "Move the Pinot Noir")
}
