// The debrief.
import ../scene/picture { Picture }
import ../session
import ./accounts { Accounts }
import ./losses { Losses, Steps }
import ./verdict { Verdict }

pub view Report() {
  <main class="report">
    <section class="verdict">
      <Verdict exercise={session.exercise}/>
      <div class="row">
        <button on.click={session.start(session.exercise.job)}>"Try this job again"</button>
      </div>
    </section>
    <div class="snapshot"><Picture exercise={session.exercise} carried={none}/></div>
    <div class="story">
      <Losses exercise={session.exercise}/>
      <Steps exercise={session.exercise}/>
    </div>
    <Accounts exercise={session.exercise}/>
  </main>
}
