// The debrief.
import ../progress
import ../rules/debrief { grade }
import ../rules/four_jobs { job_after }
import ../scene/picture { Picture }
import ../session
import ./accounts { Accounts }
import ./losses { Losses, Steps }
import ./verdict { Verdict }

pub view Report() {
  task record_result {
    progress.record(session.exercise.job, grade(session.exercise).stars)
  }

  <main class="report">
    <section class="verdict">
      <Verdict exercise={session.exercise}/>
      <div class="row">
        <button on.click={session.ask_to_start(session.exercise.job)}>"Try this job again"</button>
        if job_after(session.exercise.job) is some(next) {
          <button
            class.primary={grade(session.exercise).stars > 0}
            on.click={session.ask_to_start(next)}
          >
            "Next job: {next.title}"
          </button>
        }
      </div>
    </section>
    <div class="snapshot"><Picture exercise={session.exercise} carried={none}/></div>
    <div class="story">
      <Losses exercise={session.exercise}/>
      <Steps exercise={session.exercise}/>
    </div>
    <Accounts exercise={session.exercise}/>
  </main>
}
