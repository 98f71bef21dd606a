// Promising a fix.
import icons { Icon }
import widgets/dialog
import widgets/toasts
import ../../src/account
import ../../src/fixes
import ../../src/listing { CauseTag }
import ./forms { Field, FormButtons }

// Offers a fix for any of these causes that isn't retired.
pub view PromiseButton(causes: [CauseTag], incident_id: Int? = none, label: Str = "Promise a fix") {
  live offered = causes.filter(cause => not cause.is_retired)
  var is_open = false

  if not @offered.is_empty() {
    <button class="primary" on.click={@is_open = true}><Icon name={icons.plus}/>{label}</button>
  }
  if @is_open {
    <PromiseDialog causes={@offered} incident_id={incident_id} on.close={@is_open = false}/>
  }
}

view PromiseDialog(causes: [CauseTag], incident_id: Int?, on.close) {
  // This is a var, so that a cause that arrives while they're typing isn't picked for them.
  var default_cause = if causes is [only] { "{only.id}" } else { "" }

  <dialog.AlertDialog aria-label="New promise" on.close={on.close()}>
    <form
      on.submit={
        // allow(unchecked-edit): This form only adds a fix, so it replaces nothing.
        id = await Server.fixes.promise(incident_id, form)
        toasts.show("FIX-{id} is promised. Its clock starts now.", kind: :success)
        on.close()
      }
    >
      <h2>"Promise a fix"</h2>
      <Field label="What will be done" name="title" required autocomplete="off"/>
      <div>
        <label>
          "The cause it fixes"
          <select name="cause_id" value={@default_cause} required>
            <option value="">"Choose a cause"</option>
            for cause in causes { <option value="{cause.id}">{cause.name}</option> }
          </select>
        </label>
      </div>
      <OwnerField/>
      <small class="muted">
        "The promise is dated now. Nobody can change its date or its cause later."
      </small>
      <FormButtons accept="Promise it" on.cancel={on.close()}/>
    </form>
  </dialog.AlertDialog>
}

pub view OwnerField() {
  live team = Server.account.teammates()

  <div>
    <label>
      "Who owns it"
      <select name="owner_id" required>
        <option value="">"Choose an owner"</option>
        for teammate in (@team else []) { <option value={teammate.id}>{teammate.name}</option> }
      </select>
    </label>
  </div>
}
