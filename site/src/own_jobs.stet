// Setting up, editing and deleting own jobs.
import widgets/dialog
import ./progress
import ./rules/code { code_of }
import ./rules/four_jobs { jobs }
import ./rules/own_job { JobSheet, OwnJob, TankSheet, job_of }
import ./session

// What a new form is filled in with.
pub const sample: OwnJob = JobSheet {
  name: "Our racking",
  tanks: [
    TankSheet { capacity: 500, wine: :pinot, liters: 400 },
    TankSheet { capacity: 500, wine: none, liters: 0 },
    TankSheet { capacity: 300, wine: none, liters: 0 },
  ],
  source: 0,
  sediment: 30,
  intake: 12,
  outlet: 16,
  leftover: none,
  water: 200,
}

// The job that's showing, if it's an own job that the browser keeps.
pub live showing = progress.kept_jobs.first_where(own => code_of(own) == session.job_id)

pub var is_form_open = false
pub var edited: OwnJob? = none

pub live is_dialog_open = @is_form_open or ask_to_delete.running

pub fn open_form(own: OwnJob?) {
  @edited = own
  @is_form_open = true
}

pub fn close_form() { @is_form_open = false }

// The job is kept even if the learner then chooses to go on with another.
pub fn save(own: OwnJob) {
  progress.keep(own, @edited)
  close_form()
  session.ask_to_start(job_of(own), is_afresh: true)
}

pub action ask_to_delete(own: OwnJob) {
  skip if running

  is_sure = await dialog.confirm(
    "Delete “{own.name}”?",
    detail: "Its stars will be lost too, and so will any attempt at it.",
    accept: "Delete it",
    decline: "Keep it",
    is_destructive: true,
  )
  if not is_sure { return }
  progress.remove(own)
  if code_of(own) == session.job_id { session.start(jobs[0]) }
}
