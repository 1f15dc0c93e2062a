import test_tabs { css, open_tab, role, wait }
import ./page_helpers {
  earn_three_stars, open_uncoached, own_listed, set_up, start_rinsing, syrah_entries, tally,
}

with test_tabs

test "a saved job is listed fifth and starts, and the coach earns three stars in it" {
  set_time_limit(4m)
  tab = open_tab("/")
  set_up(tab, [])
  expect own_listed(tab) == ["Friday's Syrah ☆☆☆"]
  expect tab.attribute("Friday's Syrah", "aria-current") == "page"
  expect tab.texts(css(".brief")) == ["Rack the Syrah out of Tank 1. The hoses are full of rosé."]
  expect not tab.is_checked("Coach me") and tab.count(css(".liter")) == 40
  earn_three_stars(tab)
  expect tab.texts(css(".summary")) == ["You racked 800 of 800 L of Syrah."]
  expect own_listed(tab) == ["Friday's Syrah ★★★"] and not tab.has_text(css("main"), "Next job")
}

test "the form is filled in with a job that works, and Next job never leads to it" {
  set_time_limit(2m)
  tab = open_tab("/")
  tab.click("Set up a job")
  tab.click("Save and start")
  expect own_listed(tab) == ["Our racking ☆☆☆"]
  tab.click("The night shift")
  tab.click("Finish job")
  expect tab.is_visible("Try this job again") and not tab.has_text(css("main"), "Next job")
}

test "a bad entry is refused with its reason beside it, and all that was typed stays" {
  set_time_limit(2m)
  (label, typed, reason) = each(
    ("Name", "   ", "Enter a name of 1 to 40 characters."),
    ("Tank 2 capacity", "99", "Enter a whole number from 100 to 2,000."),
    ("Tank 2 capacity", "2001", "Enter a whole number from 100 to 2,000."),
    ("Tank 2 capacity", "600.5", "Enter a whole number from 100 to 2,000."),
    ("Tank 1 liters", "961", "The wine and its sediment don't fit in 1,000 L."),
    ("Tank 1 liters", "49", "The tank to rack needs at least 50 L of wine."),
    ("Tank to rack", "1", "Tank 2 is empty. The tank to rack needs at least 50 L of wine."),
    ("Outlet hose", "5", "Enter a whole number from 6 to 40."),
    (
      "Left in the hoses",
      "syrah",
      "There's Syrah in a tank. A wine that's left in the hoses has to be in none.",
    ),
    ("Water in the tub", "", "Enter a whole number from 0 to 250."),
  )
  tab = open_tab("/")
  set_up(tab, [(label, typed)])
  expect tab.texts(css("#{tab.attribute(label, "aria-describedby") else ""}")) == [reason]
  expect tab.is_focused(label) and tab.stored_keys(:local).is_empty()
  for (other, text) in syrah_entries {
    expect tab.value(other) == if other == label { typed } else { text }
  }
}

test "a job is refused for want of room or of water, until that's mended" {
  (label, typed, mended, reason) = each(
    ("Tank 3 liters", "801", "800", "The tanks that may take the wine are 1 L short of room."),
    (
      "Tank 3 contents",
      "chardonnay",
      "",
      "The tanks that may take the wine are 200 L short of room.",
    ),
    ("Water in the tub", "69", "70", "The tub has too little water. This job needs 70 L."),
  )
  tab = open_tab("/")
  set_up(tab, [(label, typed)])
  expect tab.texts(role(:alert)) == [reason] and tab.value(label) == typed
  expect tab.stored_keys(:local).is_empty()
  tab.type(label, mended)
  tab.click("Save and start")
  expect own_listed(tab).size == 1
}

test "time stands still in the form, and saving asks before it gives up an attempt" {
  tab = open_uncoached()
  start_rinsing(tab)
  tab.click("Set up a job")
  tab.press_in("Tank to rack", "p")
  wait(10s)
  tab.click("Save and start")
  wait(10s)
  tab.click("Keep going")
  expect tally(tab) == ["0 L", "0 L"] and own_listed(tab) == ["Our racking ☆☆☆"]
  wait(1s)
  expect tally(tab) == ["5 L", "0 L"]
  set_up(tab, [])
  tab.click("Give it up")
  expect tab.has_text(css(".brief"), "Rack the Syrah") and tally(tab) == ["0 L", "0 L"]
}

test "a job that's set up again is the same job, and starts again with the coach off" {
  tab = open_tab("/")
  set_up(tab, [])
  tab.click("Coach me")
  set_up(tab, [("Name", " Friday's Syrah "), ("Tank 1 capacity", "1,000")])
  expect own_listed(tab).size == 1 and not tab.is_checked("Coach me")
  set_up(tab, [("Name", "Another")])
  tab.reload()
  expect own_listed(tab) == ["Friday's Syrah ☆☆☆", "Another ☆☆☆"]
}
