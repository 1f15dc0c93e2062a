import test_tabs { open_tab, role, wait }
import ../rules/fitting { steel_tanks }
import ../rules/four_jobs { jobs }

with test_tabs

test "no handle's tooltip covers a ring or a tank's Check button" {
  set_time_limit(3m)
  job = jobs[each(0..jobs.size)]
  tab = open_tab("/")
  tab.click(job.title)
  tab.click("Move the intake hose")
  controls = Valve.all.map(valve => if valve == job.outlet {
    "Move the outlet hose"
  } else {
    "Couple to {valve.label}"
  }) + steel_tanks.filter(vessel => vessel != job.source).map(vessel => "Check {vessel.label}")

  boxes = controls.map(label => tab.bounding_box(label))
  handles =
    Valve.all.map(valve => capitalized(valve.label)) + steel_tanks.map(it => "{it.label}'s vent")
  for handle in handles {
    tab.hover(handle)
    wait(500ms)
    tip = tab.bounding_box(role(:tooltip))
    for box in boxes {
      expect tip.x >= box.x + box.width
        or box.x >= tip.x + tip.width
        or tip.y >= box.y + box.height
        or box.y >= tip.y + tip.height
    }
  }
}
