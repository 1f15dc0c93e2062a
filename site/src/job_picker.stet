import ./progress { best_stars }
import ./report/verdict { Stars }
import ./rules/job { jobs }
import ./session

pub view JobPicker() {
  <nav aria-label="Jobs">
    for job in jobs {
      is_current = job.id == session.exercise.job.id
      <button
        class="ghost"
        aria-label={job.title}
        aria-description="Your best is {best_stars(job)} of 3 stars."
        aria-current={if is_current { "page" } else { "false" }}
        on.click={if not is_current { session.ask_to_start(job) }}
      >
        {job.title} <Stars count={best_stars(job)}/>
      </button>
    }
  </nav>
}
