// Sending an own job as a link, and opening one. The job is in the fragment, which no host sees.
import browser
import router
import widgets/dialog
import widgets/toasts
import ./progress
import ./rules/code { code_of, read_code }
import ./rules/four_jobs { jobs }
import ./rules/own_job { OwnJob, job_of }
import ./session

data Shown { link: Text, is_copied: Bool }

var shown: Shown? = none
pub live is_showing = @shown is not none

pub action copy_link(own: OwnJob) {
  skip if running

  link = "{window.origin}{window.location.pathname}#{code_of(own)}"
  is_copied = await Clipboard.write(link)
  @shown = Shown { link, is_copied }
}

task watch_address {
  restart on router.fragment()

  if not router.fragment().is_empty() { open_link(router.fragment()) }
}

action open_link(code: Text) {
  queue if running

  // If it stayed in the address, a reload would bring back a job that was edited or deleted.
  router.replace("/")

  // A pasted link counts as Back or Forward, which would decline a question that's asked at once.
  await sleep(0ms)
  if read_code(code) is some(own) {
    progress.keep(own, none)
    session.ask_to_start(job_of(own), is_afresh: true)
  } else {
    toasts.show(
      "That link is cut short or doesn't hold a job that can be done, so nothing was saved. Ask for it to be sent again.",
      kind: :error,
      duration: 0s,
    )
    if session.job_id != jobs[0].id { session.ask_to_start(jobs[0]) }
  }
}

pub view LinkDialog() {
  Shown { link, is_copied } = @shown else return

  <dialog.Dialog class="link-dialog" aria-labelledby="link-title" on.close={@shown = none}>
    <h2 id="link-title">
      if is_copied { "Link copied" } else { "Copy this link" }
    </h2>
    <p>
      if not is_copied { "This browser wouldn't copy it for you. " }
      "Whoever opens it gets this job, without your stars."
    </p>
    <p class="address">{link}</p>
    <button class="primary" on.click={@shown = none}>"Done"</button>
  </dialog.Dialog>
}
