// The form in which a winemaker sets up a job.
import widgets/dialog
import ./own_jobs
import ./rules/draft { Field, draft_of }
import ./rules/fitting { steel_tanks }
import ./rules/liquid { Liquid }
import ./rules/own_job { OwnJob, Shortage }
import ./words { capitalized }

// It's an AlertDialog, so that a click outside it doesn't lose what was typed.
pub view JobForm() {
  var draft = draft_of(own_jobs.edited else own_jobs.sample)
  var is_refused = false

  // Nothing is marked before the first refusal. From then on, the reasons follow the typing.
  fn fault(field: Field) -> Text? {
    if @is_refused { @draft.fault_in(field) } else { none }
  }

  fn save() {
    if @draft.sheet() is some(sheet) and OwnJob.of(sheet) is some(own) { return own_jobs.save(own) }

    @is_refused = true
    Window.focus_match("#job-form [aria-invalid=true], #shortage", 0)
  }

  <dialog.AlertDialog
    class="job-form"
    aria-labelledby="job-form-title"
    on.close={own_jobs.close_form()}
  >
    <form id="job-form" on.submit={save()}>
      <hgroup>
        <h2 id="job-form-title">
          if own_jobs.edited is none { "Set up a job" } else { "Edit this job" }
        </h2>
        <p>
          "All numbers are whole liters."
          if own_jobs.edited is not none { " Changing any entry clears its stars." }
        </p>
      </hgroup>
      <Typed id="name" label="Name" text={edit @draft.name} fault={fault(:name)} mode="text"/>
      for at, vessel in steel_tanks key at {
        <div class="entries">
          <Typed
            id="capacity-{at}"
            label="{vessel.label} capacity"
            text={edit @draft.tanks[at].capacity}
            fault={fault(:capacity(at))}
          />
          <label>
            "{vessel.label} contents"
            <select value={edit @draft.tanks[at].wine}>
              <option value="">"Empty"</option>
              for wine in Liquid.all if wine.is_wine {
                <option value={wine.name}>{capitalized(wine.label)}</option>
              }
            </select>
          </label>
          if @draft.tanks[at].wine is not none {
            <Typed
              id="liters-{at}"
              label="{vessel.label} liters"
              text={edit @draft.tanks[at].liters}
              fault={fault(:liters(at))}
            />
          }
        </div>
      }
      <div class="entries">
        <Labeled id="source" label="Tank to rack" fault={fault(:source)}>
          <select
            value={edit @draft.source}
            aria-invalid={fault(:source) is not none}
            aria-describedby="fault-source"
          >
            for at, vessel in steel_tanks key at { <option value="{at}">{vessel.label}</option> }
          </select>
        </Labeled>
        <Typed id="sediment" label="Sediment" text={edit @draft.sediment} fault={fault(:sediment)}/>
        <Typed id="water" label="Water in the tub" text={edit @draft.water} fault={fault(:water)}/>
      </div>
      <div class="entries">
        <Typed id="intake" label="Intake hose" text={edit @draft.intake} fault={fault(:intake)}/>
        <Typed id="outlet" label="Outlet hose" text={edit @draft.outlet} fault={fault(:outlet)}/>
        <Labeled id="leftover" label="Left in the hoses" fault={fault(:leftover)}>
          <select
            value={edit @draft.leftover}
            aria-invalid={fault(:leftover) is not none}
            aria-describedby="fault-leftover"
          >
            <option value="">"Dry"</option>
            for liquid in Liquid.all {
              <option value={liquid.name}>{capitalized(liquid.label)}</option>
            }
          </select>
        </Labeled>
      </div>
      if @is_refused and @draft.sheet()?.shortage() is some(shortage) {
        <p id="shortage" class="alert danger" role="alert" tabindex="-1">{in_words(shortage)}</p>
      }
      <footer>
        <button type="button" on.click={own_jobs.close_form()}>"Cancel"</button>
        <button class="primary">"Save and start"</button>
      </footer>
    </form>
  </dialog.AlertDialog>
}

// A field, with the reason under it if it's refused.
view Labeled(id: Str, label: Str, fault: Text?, children: view()) {
  <div class="entry">
    <label>{label} children()</label>
    if fault is some(reason) {
      <small id="fault-{id}" class="field-error">{reason}</small>
    }
  </div>
}

// It's tied to text even for a number, so that whatever is typed stays as it is.
view Typed(id: Str, label: Str, edit text: Text, fault: Text?, mode: Str = "numeric") {
  <Labeled id={id} label={label} fault={fault}>
    <input
      inputmode={mode}
      autocomplete="off"
      value={edit @text}
      aria-invalid={fault is not none}
      aria-describedby="fault-{id}"
    />
  </Labeled>
}

fn in_words(shortage: Shortage) -> Text {
  match shortage {
    :room(lacking) => "The tanks that may take the wine are {lacking} L short of room."
    :water(needed) => "The tub has too little water. This job needs {needed} L."
  }
}
