import widgets/dialog
import widgets/toasts
import widgets/tooltips
import ./help { Help }
import ./job_form { JobForm }
import ./job_picker { JobPicker }
import ./keys
import ./links { LinkDialog }
import ./own_bar { OwnBar }
import ./own_jobs
import ./pump_panel { PumpPanel }
import ./coach_panel { CoachPanel }
import ./halt { Halt }
import ./report/report { Report }
import ./scene/scene { Scene }
import ./session
import ./toolbar { Toolbar }

view Page() {
  <div class="dark page" on.keydown={keys.press(event)}>
    <header>
      <h1>"Moving Wine Between Tanks"</h1>
      <JobPicker/>
      <button on.click={own_jobs.open_form(none)}>"Set up a job"</button>
      <Help/>
    </header>
    if own_jobs.showing is some(own) { <OwnBar own={own}/> }
    if session.is_debriefing { <Report/> } else { <CellarScreen/> }
    if own_jobs.is_form_open { <JobForm/> }
    <LinkDialog/>
    <dialog.ConfirmDialog/>
    <toasts.ToastList/>
    <tooltips.Tooltips/>
  </div>
}

view CellarScreen() {
  <main class="cellar">
    <p class="brief">{session.exercise.job.brief}</p>
    <Scene/>
    <div class="side">
      if session.exercise.status is :halted(hazard) {
        <Halt hazard={hazard}/>
      } else {
        <CoachPanel/>
        <PumpPanel/>
      }
      <Toolbar/>
    </div>
  </main>
}
