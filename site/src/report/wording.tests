import ../rules/job { first_racking }
import ../rules/liquid { Liquid }
import ../rules/loss { Harm }

fn told(harm: Harm, liquid: Liquid) -> Text {
  loss = Loss { harm, liquid, step: 0 }
  "{what_happened(Finding { loss, liters: 4 }, first_racking())}. {lesson(loss, first_racking())}"
}

test "each loss is told with the lesson that fits its liquid" {
  expect told(:contaminated(:three), :pinot).starts_with(
    "4 L of Pinot Noir went into Tank 3, which is for Chardonnay. Check what a tank holds"
  )
  expect told(:contaminated(:two), :rose)
    .starts_with("4 L of rosé went into Tank 2, which is for Pinot Noir. The lever was on the tank")
  expect told(:drained, :chardonnay)
    .starts_with("4 L of Chardonnay went down the drain. That wine was no part")
  expect told(:overflowed(:three), :chardonnay)
    .starts_with("4 L of Chardonnay overflowed from Tank 3. Check a tank's room")
  expect told(:spilled, :water)
    .starts_with("4 L of water was pumped onto the floor. The lever was on the tank, but")
  expect told(:unrinsed, :pinot)
    == "4 L of Pinot Noir went through an unrinsed line. Run 28 L of water in a row through both "
      + "hoses before the wine. Sediment or another wine in the line calls for another rinse."
  expect told(:left_in_hoses, :pinot)
    .starts_with("4 L of Pinot Noir was left in the hoses. Follow the wine")
}
