import ../colors { color_of }
import ../rules/debrief { grade }
import ../rules/exercise { Exercise }
import ../rules/ledger { Fate, liters_taken, liters_with }
import ../rules/liquid { Liquid }

pub view StarRating(count: Int) {
  <span class="stars" role="img" aria-label="{count} of 3 stars">
    for star in 0..3 {
      if star < count { <span class="earned">"★"</span> } else { "☆" }
    }
  </span>
}

// The grade, and a bar that shows where the job's wine ended up.
pub view Verdict(exercise: Exercise) {
  live job = exercise.job
  live fates = Fate.all.filter(fate => liters_with(exercise, fate) > 0)

  <p class="muted">"Debrief · {@job.title}"</p>
  <h2 tabindex="-1" autofocus>
    {grade(exercise).title} <StarRating count={grade(exercise).stars}/>
  </h2>
  <p class="summary">
    "You racked {liters_with(exercise, :racked)} of {@job.batch()} L of {@job.wine.label}."
  </p>
  <div class="bar" aria-hidden="true">
    for fate in @fates {
      <span
        style.flex-grow="{liters_with(exercise, fate)}"
        style.background-color={shade(fate, @job.wine)}
      ></span>
    }
  </div>
  <ul class="fates">
    for fate in @fates {
      <li>
        <span class="swatch" style.background-color={shade(fate, @job.wine)}></span>
        "{fate.label}: " <b>"{liters_with(exercise, fate)} L"</b>
      </li>
    }
  </ul>
  if liters_taken(exercise) > 0 {
    <p class="taken muted">
      "That's {liters_taken(exercise)} L more than the batch, because you also took some {@job.wine.label} that had no need to move."
    </p>
  }
}

fn shade(fate: Fate, wine: Liquid) -> Literal {
  match fate {
    :racked => color_of(wine)
    :in_source => color_of(:sediment)
    :in_hoses => "#d9d3c7"
    :misplaced => "#4fb39a"
    :drained => "#6d7f94"
    :spilled => "#f08a3c"
  }
}
