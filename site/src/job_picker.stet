import browser
import icons { Icon }
import ./own_jobs
import ./progress { best_stars }
import ./report/verdict { StarRating }
import ./rules/code { code_of }
import ./rules/four_jobs { jobs }
import ./rules/own_job { job_of }
import ./session

pub view JobPicker() {
  // The job that's showing may be past the end of what fits.
  task reveal_current {
    restart on session.job_id

    await next_draw()
    current = document.query_selector("nav [aria-current=page]") else return
    current.scroll_into_view(block: :nearest, inline: :center)
  }

  <nav aria-label="Jobs" tabindex="-1">
    for job in jobs {
      <Choice id={job.id} title={job.title} on.choose={session.ask_to_start(job)}/>
    }
    for own in progress.kept_jobs key code_of(own) {
      <span class="own">
        <Choice id={code_of(own)} title={own.name} on.choose={session.ask_to_start(job_of(own))}/>
        <button
          class="ghost icon"
          aria-label="Delete {own.name}"
          data-tip="Delete {own.name}"
          on.click={own_jobs.ask_to_delete(own)}
        >
          <Icon name={icons.x}/>
        </button>
      </span>
    }
  </nav>
}

view Choice(id: Str, title: Str, on.choose) {
  live is_current = id == session.job_id

  <button
    class="ghost"
    aria-label={title}
    aria-description="Your best is {best_stars(id)} of 3 stars."
    aria-current={if @is_current { "page" } else { "false" }}
    on.click={if not @is_current { on.choose() }}
  >
    {title} <StarRating count={best_stars(id)}/>
  </button>
}
