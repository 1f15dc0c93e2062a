// Playing an own job on the page.
import test_tabs { css, open_blank_tab, open_tab, wait }
import ./page_helpers {
  earn_three_stars, follow_hints_until, move_hose, open_job, pump, rinse, set_up,
}
import ./rules/samples { fridays_syrah, the_largest }

with test_tabs

test "a rinse of 39 L is the one finding, and the lesson gives the job's 40 L" {
  set_time_limit(4m)
  tab = open_job(fridays_syrah())
  rinse(tab, 39)
  tab.click("Tank 3's vent")
  pump(tab, 40)
  tab.click("Lever to tank")
  pump(tab, 600)
  move_hose(tab, "outlet", "Tank 2's bottom valve", "Tank 3's bottom valve")
  pump(tab, 170)
  move_hose(tab, "intake", "Tank 1's racking valve", "the water valve")
  pump(tab, 30)
  tab.click("Finish job")
  expect tab.texts(css(".losses h3")) == ["800 L of Syrah went through an unrinsed line"]
  expect tab.has_text(css(".cause"), "Coupled the intake hose to Tank 1's racking valve")
  expect tab.has_text(css(".losses"), "Run 40 L of water in a row")
}

test "the coach gives the job's own rinse, and warns before the wine follows the sediment" {
  set_time_limit(4m)
  tab = open_tab("/")
  set_up(tab, [("Tank 1 liters", "50"), ("Sediment", "10"), ("Water in the tub", "120")])
  tab.click("Coach me")
  tab.click("Fast")
  follow_hints_until(tab, "a rinse is 40 L in a row")
  follow_hints_until(tab, "The sediment is nearly off.")
  expect tab.is_visible("The coach slowed it to 1 L a second")
  earn_three_stars(tab)
}

test "in the largest job the pump keeps its pace on Fast, and the coach earns three stars" {
  set_time_limit(5m)
  tab = open_job(the_largest())
  tab.click("Coach me")
  tab.click("Fast")
  follow_hints_until(tab, "The Pinot Noir is going across")
  wait(2s)
  before = tab.texts(css(".board-two p"))[0].cut(' ').0.to_int() else 0
  wait(10s)
  expect tab.texts(css(".board-two p")) == ["{before + 200} L Pinot Noir"]
  earn_three_stars(tab)
}

test "the largest and smallest tanks fit the picture, with scales to read, on a phone too" {
  set_time_limit(2m)
  tab = open_blank_tab()
  tab.resize(each(1280, 390), 800)
  tab.visit("/#{code_of(JobSheet { ..the_largest(), name: "W".repeat(40) })}")
  tab.click("Check Tank 2")
  tab.click("Check Tank 3")
  expect tab.texts(css(".tank-one .scale")) == ["500", "1000", "1500"]
  expect tab.texts(css(".tank-three .scale")) == ["50"]
  expect tab.bounding_boxes(css(".scale")).all(figure => figure.height >= 11.0)

  picture = tab.bounding_box(css(".picture"))
  for tank in tab.bounding_boxes(css(".picture > [class*=tank-]")) {
    expect tank.y > picture.y and tank.y + tank.height < picture.y + picture.height
    expect tank.x > picture.x and tank.x + tank.width < picture.x + picture.width
  }

  for vent in ["Tank 1's vent", "Tank 2's vent", "Tank 3's vent"] {
    expect not tab.bounding_boxes(css(".board")).any(it => it.overlaps(tab.bounding_box(vent)))
  }

  expect not tab.overflows_horizontally(css("html"))
  tab.click("Finish job")
  expect not tab.overflows_horizontally(css("html"))
}
