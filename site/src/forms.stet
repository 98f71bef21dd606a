// The pieces that several forms share.
import notices
import widgets/dialog
import ../../share/choices { FixChoice }
import ../../src/model { Reason }

// An input and its label. If what's typed is refused, Stet puts the reason after the label, inside
// the div.
pub view Field(label: Str, ...input) {<div><label>{label} <input .../></label></div>}

// Call this when they choose again, since Stet leaves a message at a form's end until the next
// press.
pub fn dismiss_refusal(choice: FixChoice) {
  for notice in copy notices.all {
    if notice.code == choice.name { notice.choose(:dismiss) }
  }
}

pub view FormButtons(accept: Str, on.cancel) {
  <footer>
    <button
      type="button"
      on.click={
        form.reset()
        on.cancel()
      }
    >
      "Cancel"
    </button>
    <button class="primary">{accept}</button>
  </footer>
}

pub data Explanation { reason: Reason }

// Asks why, and closes once `on.accept` has succeeded.
pub view ReasonDialog(question: Str, detail: Str, accept: Str, on.accept: Explanation, on.close) {
  <dialog.AlertDialog aria-label={question} on.close={on.close()}>
    <form
      on.submit={
        await on.accept(form)
        on.close()
      }
    >
      <h2>{question}</h2>
      <p>{detail}</p>
      <div><label>"Why" <textarea name="reason" required></textarea></label></div>
      <FormButtons accept={accept} on.cancel={on.close()}/>
    </form>
  </dialog.AlertDialog>
}
