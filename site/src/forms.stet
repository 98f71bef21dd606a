// The pieces that several forms share.
import widgets/dialog
import ../../src/model { Reason }

// An input and its label. If what's typed is refused, Stet puts the reason after the label, inside
// the div.
pub view Field(label: Str, ...input) {<div><label>{label} <input .../></label></div>}

pub view FormButtons(accept: Str, on.cancel) {
  <footer>
    <button
      type="button"
      on.click={
        form.reset()
        on.cancel()
      }
    >
      "Cancel"
    </button>
    <button class="primary">{accept}</button>
  </footer>
}

pub data Explanation { reason: Reason }

// Asks why, and closes once `on.accept` has succeeded.
pub view ReasonDialog(question: Str, detail: Str, accept: Str, on.accept: Explanation, on.close) {
  <dialog.AlertDialog aria-label={question} on.close={on.close()}>
    <form
      on.submit={
        await on.accept(form)
        on.close()
      }
    >
      <h2>{question}</h2>
      <p>{detail}</p>
      <div><label>"Why" <textarea name="reason" required></textarea></label></div>
      <FormButtons accept={accept} on.cancel={on.close()}/>
    </form>
  </dialog.AlertDialog>
}
