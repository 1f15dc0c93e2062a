// The exercise that's under way, and the clock that moves its liquid.
import router
import widgets/dialog
import ./links
import ./own_jobs
import ./rules/advice { Advice, advice_for }
import ./rules/attempt { Attempt }
import ./rules/fitting { End, Valve }
import ./rules/four_jobs { jobs }
import ./rules/job { Job }
import ./rules/move { Move }

const leak_interval = 200ms

pub table Speed | liters_a_second: Int {
  slow          | 1
  steady        | 5
  fast          | 20
}

var attempt = Attempt(jobs[0])
pub live exercise = @attempt.exercise
pub live job_id = @exercise.job.id
pub live can_undo = @attempt.can_undo()

pub var speed = Speed.steady
pub var is_coached = true
pub var is_help_open = false

pub live advice: Advice? = if @is_coached and not @exercise.is_over() {
  advice_for(@exercise)
} else {
  none
}

// The move whose control is highlighted, unless it's Undo that is.
pub live hint: Move? = @advice?.move
pub live is_undo_hinted = @advice?.is_to_go_back() == true

// The coach holds the pump back whenever the learner needs time to react.
pub live actual_speed = if @advice?.needs_care == true { Speed.slow } else { @speed }

// A halt is explained in the cellar first, and the debrief follows when the learner asks for it.
var has_seen_halt = false
pub live is_debriefing = @exercise.status == :finished or @has_seen_halt

// Whether leaving would lose something. A halted attempt counts, since it can be taken up again.
live is_under_way = @can_undo and not @is_debriefing

// This counts the times that the cellar has been swapped for another, or for an earlier one.
pub var resets = 0

// Starting the same job over leaves the coach as it is, unless that's afresh.
pub fn start(job: Job, is_afresh: Bool = false) {
  if is_afresh or job.id != @job_id { @is_coached = job.id == jobs[0].id }
  @attempt = Attempt(job)
  @speed = :steady
  settle()
}

// Starts a job, after asking if that would throw away one that's under way.
pub action ask_to_start(job: Job, is_afresh: Bool = false) {
  skip if running

  if @is_under_way {
    is_sure = await dialog.confirm(
      "Give up this attempt?",
      detail: "What you've done so far will be lost.",
      accept: "Give it up",
      decline: "Keep going",
    )
    if not is_sure { return }
  }

  start(job, is_afresh: is_afresh)
}

task ask_before_leaving {
  run while @is_under_way

  await router.ask_before_leaving("Give up this attempt?")
}

pub fn make(move: Move) { @attempt.make(move) }

pub fn undo_move() {
  if not @can_undo { return }
  @attempt.undo()
  settle()
}

// Goes back to just before this step of the log.
pub fn go_back_to(step: Size) {
  @attempt.go_back_to(step)
  settle()
}

pub fn show_debrief() { @has_seen_halt = true }

fn settle() {
  @has_seen_halt = false
  @resets += 1
}

pub fn toggle_pump() {
  make(if @exercise.status == :pumping { :stop_pump } else { :start_pump })
}

pub fn set_speed(chosen: Speed) { @speed = chosen }

pub fn set_coached(is_on: Bool) { @is_coached = is_on }

pub fn set_help_open(is_on: Bool) { @is_help_open = is_on }

pub fn move_hose(end: End, to: Valve?) { @attempt.move_hose(end, to) }

task pump {
  run while @exercise.status == :pumping
  restart on @actual_speed

  loop {
    await sleep(1s / @actual_speed.liters_a_second)
    if is_time_passing() { @attempt.run_pump() }
  }
}

task leak {
  run while not @exercise.is_over() and not @exercise.leaks().is_empty()

  loop {
    await sleep(leak_interval)
    if is_time_passing() {
      for valve in @exercise.leaks() { @attempt.run_leak(valve) }
    }
  }
}

// Nobody should lose wine while they can't see the cellar.
fn is_time_passing() -> Bool {
  Window.is_visible()
    and not @is_help_open
    and not own_jobs.is_dialog_open
    and not links.is_showing
    and not ask_to_start.running
}
