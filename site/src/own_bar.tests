import test_tabs { css, open_tab, wait }
import ./page_helpers {
  earn_three_stars, edit_job, open_with_kept, own_listed, set_up, start_rinsing, tally,
}

with test_tabs

test "an edited job keeps its place, unless it now matches another" {
  tab = open_with_kept([("A", 1), ("B", 2), ("C", 3)])
  tab.click("A")
  edit_job(tab, "Name", "D")
  expect own_listed(tab) == ["D ☆☆☆", "B ★★☆", "C ★★★"]
  edit_job(tab, "Name", "C")
  expect own_listed(tab) == ["B ★★☆", "C ★★★"] and tab.attribute("C", "aria-current") == "page"
}

test "an edit that's refused or canceled changes nothing, and a new job is no edit" {
  tab = open_with_kept([("A", 1)])
  tab.click("A")
  edit_job(tab, "Water in the tub", "69")
  tab.click("Cancel")
  set_up(tab, [])
  expect own_listed(tab) == ["A ★☆☆", "Friday's Syrah ☆☆☆"]
}

test "an attempt that goes on after an edit has the old entries, and its stars aren't kept" {
  set_time_limit(3m)
  tab = open_tab("/")
  for label in ["Set up a job", "Save and start", "Tank 1's vent"] { tab.click(label) }
  edit_job(tab, "Name", "Monday")
  tab.click("Keep going")
  earn_three_stars(tab)
  expect tab.is_visible("Debrief · Our racking")
  expect tab.texts(css(".summary")) == ["You racked 400 of 400 L of Pinot Noir."]
  expect own_listed(tab) == ["Monday ☆☆☆"]
}

test "deleting asks first, while time stands still, and leaves another job's attempt alone" {
  tab = open_with_kept([("A", 1), ("B", 2)])
  tab.click("A")
  start_rinsing(tab)
  tab.click("Delete job")
  wait(10s)
  tab.click("Keep it")
  tab.click("Delete B")
  tab.click("Delete it")
  wait(1100ms)
  expect own_listed(tab) == ["A ★☆☆"] and tally(tab) == ["5 L", "0 L"]
  tab.click("Delete A")
  tab.click("Delete it")
  expect own_listed(tab).is_empty() and tab.has_text(css(".brief"), "Move the Pinot Noir")
  expect tab.is_checked("Coach me") and tally(tab) == ["0 L", "0 L"]
}
