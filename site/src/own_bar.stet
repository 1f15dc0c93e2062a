import icons { Icon }
import ./links
import ./own_jobs
import ./rules/own_job { OwnJob }

// What can be done with the own job that's showing.
pub view OwnBar(own: OwnJob) {
  <div class="own-bar" role="group" aria-label="This job">
    <button class="small" on.click={links.copy_link(own)}>
      <Icon name={icons.link}/> "Copy link"
    </button>
    <button class="ghost small" on.click={own_jobs.open_form(own)}>
      <Icon name={icons.pencil}/> "Edit job"
    </button>
    <button class="ghost small" on.click={own_jobs.ask_to_delete(own)}>
      <Icon name={icons.trash}/> "Delete job"
    </button>
  </div>
}
