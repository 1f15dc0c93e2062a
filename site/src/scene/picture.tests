import test_tabs { css, open_tab, wait }
import ../page_helpers { couple, open_uncoached, start_rinsing, tally }

with test_tabs

test "the first water is drawn at the valve's end of the intake hose" {
  tab = open_uncoached()
  start_rinsing(tab)
  wait(300ms)

  // The curve ends at the water valve, and the twelfth liter is its last dash.
  first_water = css(".hose-intake .liter[stroke='#62c3ec']")
  expect tab.attribute(first_water, "stroke-dashoffset") == "-11"
  expect tab.attribute(first_water, "pathLength") == "12"
  expect (tab.attribute(first_water, "d") else "").ends_with(" 88 420")
}

test "a full tank is drawn full, and overflows" {
  tab = open_uncoached()
  tab.click("The night shift")
  couple(tab, "intake", "Tank 2's racking valve")
  for label in [
    "Check Tank 1",
    "Tank 2's racking valve",
    "Tank 2's vent",
    "Tank 1's vent",
    "Tank 1's bottom valve",
    "Fast",
    "Start pump",
  ] {
    tab.click(label)
  }

  wait(7520ms)
  expect tally(tab) == ["0 L", "10 L"]
  expect tab.texts(css(".board-one p")) == ["292 L Pinot Noir, 16 L Syrah, 7 L water, 5 L sediment"]

  // The tank's floor is at 335, and a liter is 0.45 high.
  wine = css(".tank-one .blend[fill='#b01e45']")
  expect tab.attribute(wine, "y") == "191" and tab.attribute(wine, "height") == "141.75"
  expect tab.attribute(css(".tank-one .sediment"), "height") == "2.25"
  expect tab.attribute(css(".stream"), "stroke") == "#b01e45" and tab.count(css(".puddle")) == 1
}

test "the handles, the vents and the lever are drawn as they're set" {
  tab = open_uncoached()
  expect tab.count(css(".handle.open, .lid.open, .pointer.to-tank")) == 0
  for label in ["Tank 2's bottom valve", "Tank 3's vent", "Lever to tank"] { tab.click(label) }
  expect tab.attribute(css("g:has(> .handle.open)"), "transform") == "translate(555 368)"
  expect tab.count(css(".lid.open")) == 1 and tab.count(css(".tank-three .lid.open")) == 1
  expect tab.count(css(".pointer.to-tank")) == 2
}

test "the outlet's end, and the stream from it, have the color of what's next out" {
  tab = open_tab("/")
  tab.click("Deep sediment")
  start_rinsing(tab)
  window = css("rect[y='40'][width='24']:not([stroke])")
  wait(5500ms)
  expect tab.attribute(window, "fill") == "#e3e0d8" and tab.count(css(".stream")) == 0
  wait(200ms)
  expect tab.attribute(window, "fill") == "#62c3ec"
  expect tab.attribute(css(".stream"), "stroke") == "#62c3ec"
}
