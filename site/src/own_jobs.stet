// Setting up own jobs.
import ./progress
import ./rules/own_job { Entries, OwnJob, TankEntry, job_of }
import ./session

// What a new form is filled in with.
pub const sample: OwnJob = Entries {
  name: "Our racking",
  tanks: [
    TankEntry { capacity: 500, wine: :pinot, liters: 400 },
    TankEntry { capacity: 500, wine: none, liters: 0 },
    TankEntry { capacity: 300, wine: none, liters: 0 },
  ],
  source: 0,
  sediment: 30,
  intake: 12,
  outlet: 16,
  leftover: none,
  water: 200,
}

pub var is_form_open = false

pub fn open_form() { @is_form_open = true }

pub fn close_form() { @is_form_open = false }

// The job is kept even if the learner then chooses to go on with another.
pub fn save(own: OwnJob) {
  progress.keep(own)
  close_form()
  session.ask_to_start(job_of(own), is_afresh: true)
}
