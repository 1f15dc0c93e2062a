// What the browser keeps, across a reload and between tabs.
import test_tabs { css, open_tab }
import ./page_helpers {
  earn_three_stars, edit_job, open_uncoached, open_with_kept, own_listed, rack, set_up,
}

with test_tabs

test "the best result outlasts a worse one and a reload, and the next job is offered" {
  set_time_limit(2m)
  tab = open_uncoached()
  rack(tab, rinse_liters: 30, late_to_tank: 1)
  tab.click("Redo from step 13")
  tab.click("Finish job")
  expect tab.has_text(css(".verdict h2"), "Call the winemaker")
  tab.click("Next job: A tight fit")
  expect tab.has_text(css(".brief"), "Rack the Chardonnay")
  tab.reload()
  expect tab.attribute("First racking", "aria-description") == "Your best is 2 of 3 stars."
  expect tab.count(css("nav .earned")) == 2
}

test "stars outlast a reload and an edit that changes nothing, but no other edit" {
  set_time_limit(5m)
  tab = open_tab("/")
  earn_three_stars(tab)
  set_up(tab, [])
  earn_three_stars(tab)
  tab.reload()
  expect tab.count(css("nav .earned")) == 6
  tab.click("Friday's Syrah")
  tab.click("Edit job")
  tab.click("Save and start")
  expect own_listed(tab) == ["Friday's Syrah ★★★"]
  edit_job(tab, "Water in the tub", "199")
  expect own_listed(tab) == ["Friday's Syrah ☆☆☆"]
  expect tab.texts(css(".board-tub p")) == ["199 L water"]
  edit_job(tab, "Water in the tub", "200")
  expect own_listed(tab) == ["Friday's Syrah ☆☆☆"]
  tab.click("Delete job")
  tab.click("Delete it")
  expect tab.attribute("First racking", "aria-current") == "page"
  tab.reload()
  expect own_listed(tab).is_empty() and tab.texts(css("nav button"))[0] == "First racking ★★★"
}

test "stars that were saved before there were own jobs are kept" {
  tab = open_tab("/")
  tab.store(:local, "wine-progress", `{"stars_by_job":{"first-racking":3,"night-shift":1}}`)
  tab.reload()
  set_up(tab, [])
  tab.reload()
  expect tab.texts(css("nav .stars")) == ["★★★", "☆☆☆", "☆☆☆", "★☆☆", "☆☆☆"]
}

test "two tabs that save and delete at the same time lose nothing of each other's" {
  first = open_with_kept([("A", 1), ("B", 2)])
  second = open_tab("/")
  first.click("A")
  first.click("Edit job")
  first.type("Name", "C")
  set_up(second, [])
  second.click("Delete B")
  second.click("Delete it")
  first.click("Save and start")
  for tab in [first, second] { expect own_listed(tab) == ["C ☆☆☆", "Friday's Syrah ☆☆☆"] }
}

test "what the browser kept is listed only if the form would take it" {
  tab = open_with_kept([("A", 1), ("B", 2)])
  kept = tab.stored(:local, "wine-own-jobs") else ""
  tab.store(:local, "wine-own-jobs", kept.replace("\":1", "0\":1"))
  tab.reload()
  expect own_listed(tab) == ["B ★★☆"]
  tab.store(:local, "wine-own-jobs", "[")
  tab.reload()
  expect own_listed(tab).is_empty() and tab.has_text(css(".brief"), "Move the Pinot Noir")
}
