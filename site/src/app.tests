import test_tabs { css, open_blank_tab, open_tab, wait }

with test_tabs

test "the picture shows the wine on its sediment, and hides the tanks that aren't checked" {
  tab = open_tab("/")
  expect tab.attribute(css(".tank-one .blend"), "height") == "90"
  expect tab.attribute(css(".tank-one .blend"), "fill") == "#b01e45"
  expect tab.count(css(".tank-one .sediment")) == 1 and tab.count(css(".tank-three .blend")) == 0
}

test "checking a tank shows what's in it, and its room" {
  tab = open_tab("/")
  expect tab.texts(css(".board p")) == ["240 L water", "200 L Pinot Noir, 30 L sediment"]
  tab.click("Check Tank 2")
  tab.click("Check Tank 3")
  expect tab.texts(css(".board h3 span")) == ["room for 70 L", "room for 260 L", "room for 50 L"]
  expect tab.texts(css(".board p"))[2..] == ["Empty", "290 L Chardonnay"]
}

test "a valve with no hose pours onto the floor until it's closed" {
  tab = open_tab("/")
  tab.click("Tank 1's racking valve")
  wait(2100ms)
  expect tab.attribute(css(".stream"), "stroke") == "#b01e45"
  tab.click("Tank 1's racking valve")
  wait(5s)
  expect tab.texts(css(".tally b")) == ["0 L", "10 L"]
  expect tab.texts(css(".board-one p")) == ["190 L Pinot Noir, 30 L sediment"]
  expect tab.count(css(".stream")) == 0 and tab.count(css(".puddle")) == 1
}

test "nothing pours while the tab is hidden" {
  tab = open_tab("/")
  tab.click("The water valve")
  tab.hide()
  wait(10s)
  tab.show()
  expect tab.texts(css(".tally b")) == ["0 L", "0 L"]
}

test "on a phone the page fits, and the coach's control is brought into view" {
  set_time_limit(2m)
  tab = open_blank_tab()
  tab.resize(390, 800)
  tab.visit("/")
  tab.click("Check Tank 2")
  wait(100ms)
  button = tab.bounding_box("Check Tank 3")
  expect button.x >= 0.0 and button.x + button.width <= 390.0
  expect not tab.overflows_horizontally(css("html"))
  tab.click("Finish job")
  expect not tab.overflows_horizontally(css("html"))
}

test "no run of random clicks breaks the page" {
  set_time_limit(2m)
  tab = open_tab("/")
  tab.run_random_steps(80)
  expect tab.is_visible("Moving Wine Between Tanks")
}
