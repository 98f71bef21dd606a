// Promising a fix.
import icons { Icon }
import widgets/dialog
import widgets/toasts
import ../../src/answer_queries { Answerable }
import ../../src/answers
import ../../src/fixes
import ../../src/listing { CauseTag }
import ./answering { Unanswered, follow_up_news, seen_in, with_new_list }
import ./forms { Field, FormButtons, OwnerField, dismiss_refusal }

// What an open form is drawn from. `incident_id` is the incident that's being reviewed, if any.
pub data Promising { incident_id: Int?, answerable: List<Answerable> }

fn fetch_promising(incident_id: Int?) -> Promising {
  id = incident_id else return Promising { incident_id, answerable: [] }
  Promising { incident_id, answerable: await Server.answer_queries.answerable(id) }
}

// Fills in `promising`, which opens the screen's PromiseDialog. There's no button if all these
// causes are retired.
pub view PromiseButton(
  causes: [CauseTag],
  edit promising: Promising?,
  incident_id: Int? = none,
  label: Str = "Promise a fix",
) {
  if causes.any(cause => not cause.is_retired) {
    <button class="primary" on.click={@promising = await fetch_promising(incident_id)}>
      <Icon name={icons.plus}/>{label}
    </button>
  }
}

// Offers a fix for any of these causes that isn't retired. Draw this where it outlasts the button,
// so that it keeps its words and can say why it's refused.
pub view PromiseDialog(causes: [CauseTag], edit promising: Promising?) {
  if @promising is some(opened) {
    <dialog.AlertDialog aria-label="New promise" on.close={@promising = none}>
      <PromiseForm
        causes={causes.filter(cause => not cause.is_retired)}
        incident_id={opened.incident_id}
        answerable={opened.answerable}
        on.outdated={
          fresh = await fetch_promising(opened.incident_id)
          if @promising is not none { @promising = fresh }  // They may have closed it meanwhile.
        }
        on.close={@promising = none}
      />
    </dialog.AlertDialog>
  }
}

// `answerable` doesn't follow other people's changes, so neither a ticked box nor another comeback
// arrives unnoticed. It's only fetched again when the server says that it's out of date.
view PromiseForm(
  causes: [CauseTag],
  incident_id: Int?,
  answerable: [Answerable],
  on.outdated,
  on.close,
) {
  // This is a var, so that a cause that arrives while they're typing isn't picked for them.
  var chosen: Int? = if causes is [only] { only.id } else { none }
  var is_ticked = true

  // A correction can take the chosen cause off the form.
  live comebacks = match causes.first_where(cause => cause.id == @chosen) {
    some(cause) => answerable.filter(it => it.cause_ids.has(cause.id)).map(it => it.row)
    none => []
  }

  <form
    on.submit={
      if @is_ticked and not @comebacks.is_empty() and @chosen is some(cause_id) {
        seen = seen_in(@comebacks)
        id = await Server.answers.promise(incident_id, cause_id, seen, form) catch refusal {
          fail await with_new_list(refusal, () => await on.outdated())
        }

        toasts.show(follow_up_news(id), kind: :success)
      } else {
        // allow(unchecked-edit): This form only adds a fix, so it replaces nothing.
        id = await Server.fixes.promise(incident_id, form)
        toasts.show("FIX-{id} is promised. Its clock starts now.", kind: :success)
      }

      on.close()
    }
  >
    <h2>"Promise a fix"</h2>
    <Field label="What will be done" name="title" required autocomplete="off"/>
    <div>
      <label>
        "The cause it fixes"
        <select name="cause_id" value={edit @chosen} required on.change={dismiss_refusal(:cause)}>
          <option value="">"Choose a cause"</option>
          for cause in causes { <option value="{cause.id}">{cause.name}</option> }
        </select>
      </label>
    </div>
    <OwnerField name="owner_id" required/>
    if not @comebacks.is_empty() {
      <label><input type="checkbox" checked={edit @is_ticked}/>"This is the follow-up"</label>
      if @is_ticked { <Unanswered rows={@comebacks}/> }
    }
    <small class="muted">
      "The promise is dated now. Nobody can change its date or its cause later."
    </small>
    <FormButtons accept="Promise it" on.cancel={on.close()}/>
  </form>
}
