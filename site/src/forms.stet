// The pieces that several forms share.
import notices
import widgets/dialog
import ../../share/choices { FixChoice }
import ../../src/account { Teammate }
import ../../src/model { Reason }

// An input and its label. If what's typed is refused, Stet puts the reason after the label, inside
// the div.
pub view Field(label: Str, ...input) {<div><label>{label} <input .../></label></div>}

// Offers those who can sign in. A fix's present `owner` comes first in place of the blank choice,
// since one who has left isn't among them.
pub view OwnerField(owner: Teammate? = none, ...select) {
  live team = Server.account.teammates()

  <div>
    <label>
      "Who owns it"
      <select on.change={dismiss_refusal(:owner)} ...>
        <option value={owner?.id else ""}>{owner?.name else "Choose an owner"}</option>
        for teammate in (@team else []) if teammate.id != owner?.id {
          <option value={teammate.id}>{teammate.name}</option>
        }
      </select>
    </label>
  </div>
}

// Call this when they choose again, since Stet leaves a message at a form's end until the next
// press.
pub fn dismiss_refusal(choice: FixChoice) {
  for notice in copy notices.all {
    if notice.code == choice.name { notice.choose(:dismiss) }
  }
}

pub view FormButtons(accept: Str, on.cancel) {
  <footer>
    <button
      type="button"
      on.click={
        form.reset()
        on.cancel()
      }
    >
      "Cancel"
    </button>
    <button class="primary">{accept}</button>
  </footer>
}

// A question, with the fields in `children`. The caller's `on.submit` reads those and closes it,
// since a form can't be read into a generic type.
pub view PromptDialog(
  label: Str,
  question: Str,
  detail: Str,
  accept: Str,
  children: view(),
  on.close,
  ...form,
) {
  <dialog.AlertDialog aria-label={label} on.close={on.close()}>
    <form ...>
      <h2>{question}</h2>
      <p>{detail}</p>
      children()
      <FormButtons accept={accept} on.cancel={on.close()}/>
    </form>
  </dialog.AlertDialog>
}

pub data Explanation { reason: Reason }

// Asks why, and closes once `on.accept` has succeeded.
pub view ReasonDialog(question: Str, detail: Str, accept: Str, on.accept: Explanation, on.close) {
  <PromptDialog
    label={question}
    question={question}
    detail={detail}
    accept={accept}
    on.submit={
      // allow(unchecked-edit): The reason starts blank, and replaces nothing.
      await on.accept(form)
      on.close()
    }
    on.close={on.close()}
  >
    <div><label>"Why" <textarea name="reason" required></textarea></label></div>
  </PromptDialog>
}
