// Promising a fix.
import icons { Icon }
import widgets/dialog
import widgets/toasts
import ../../src/answer_queries { Answerable }
import ../../src/answers
import ../../src/fixes
import ../../src/listing { CauseTag }
import ./answering { Unanswered, follow_up_news, seen_in, with_new_list }
import ./forms { Field, FormButtons, OwnerField, dismiss_refusal }

// Offers a fix for any of these causes that isn't retired. A form that's open outlasts the button,
// so that it keeps its words and can say why it's refused.
pub view PromiseButton(
  causes: [CauseTag],
  incident_id: Int? = none,
  label: Str = "Promise a fix",
  has_button: Bool = true,
) {
  live offered = causes.filter(cause => not cause.is_retired)
  var is_open = false
  var answerable = List<Answerable>()

  fn fetch_answerable() {
    if incident_id is some(id) { @answerable = await Server.answer_queries.answerable(id) }
  }

  if has_button and not @offered.is_empty() {
    <button
      class="primary"
      on.click={
        await fetch_answerable()
        @is_open = true
      }
    >
      <Icon name={icons.plus}/>{label}
    </button>
  }
  if @is_open {
    <PromiseDialog
      causes={@offered}
      incident_id={incident_id}
      answerable={@answerable}
      on.outdated={await fetch_answerable()}
      on.close={@is_open = false}
    />
  }
}

// `answerable` doesn't follow other people's changes, so neither a ticked box nor another comeback
// arrives unnoticed. It's only fetched again when the server says that it's out of date.
view PromiseDialog(
  causes: [CauseTag],
  incident_id: Int?,
  answerable: [Answerable],
  on.outdated,
  on.close,
) {
  // This is a var, so that a cause that arrives while they're typing isn't picked for them.
  var chosen: Int? = if causes is [only] { only.id } else { none }
  var is_ticked = true

  // A correction can take the chosen cause off the form.
  live comebacks = match causes.first_where(cause => cause.id == @chosen) {
    some(cause) => answerable.filter(it => it.cause_ids.has(cause.id)).map(it => it.row)
    none => []
  }

  <dialog.AlertDialog aria-label="New promise" on.close={on.close()}>
    <form
      on.submit={
        if @is_ticked and not @comebacks.is_empty() and @chosen is some(cause_id) {
          seen = seen_in(@comebacks)
          id = await Server.answers.promise(incident_id, cause_id, seen, form) catch refusal {
            fail await with_new_list(refusal, () => await on.outdated())
          }

          toasts.show(follow_up_news(id), kind: :success)
        } else {
          // allow(unchecked-edit): This form only adds a fix, so it replaces nothing.
          id = await Server.fixes.promise(incident_id, form)
          toasts.show("FIX-{id} is promised. Its clock starts now.", kind: :success)
        }

        on.close()
      }
    >
      <h2>"Promise a fix"</h2>
      <Field label="What will be done" name="title" required autocomplete="off"/>
      <div>
        <label>
          "The cause it fixes"
          <select name="cause_id" value={edit @chosen} required on.change={dismiss_refusal(:cause)}>
            <option value="">"Choose a cause"</option>
            for cause in causes { <option value="{cause.id}">{cause.name}</option> }
          </select>
        </label>
      </div>
      <OwnerField name="owner_id" required/>
      if not @comebacks.is_empty() {
        <label><input type="checkbox" checked={edit @is_ticked}/>"This is the follow-up"</label>
        if @is_ticked { <Unanswered rows={@comebacks}/> }
      }
      <small class="muted">
        "The promise is dated now. Nobody can change its date or its cause later."
      </small>
      <FormButtons accept="Promise it" on.cancel={on.close()}/>
    </form>
  </dialog.AlertDialog>
}
