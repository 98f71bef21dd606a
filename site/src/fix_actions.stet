// The buttons for whatever the server says that this user may do to a fix.
import calls
import editing { Draft }
import icons { Icon }
import widgets/dialog
import ../../src/account
import ../../src/fixes
import ../../src/listing { FixRow }
import ../../src/model { Note }
import ../../src/state { FixAction }
import ./forms { Field, FormButtons, ReasonDialog, dismiss_refusal }
import ./promise_form { PromiseButton }

pub view FixActions(fix: FixRow) {
  live decision = calls.deciding_on(fix.work)
  var asking: FixAction? = none

  <div class="row">
    if fix.standing is :open and not fix.allowed.has(:finish) {
      <small class="muted">"Only {fix.owner_name} can mark this done."</small>
    }
    if fix.allowed.has(:drop) {
      <button class="ghost" on.click={@asking = :drop}>"Drop"</button>
    }
    if fix.allowed.has(:revise) {
      <button on.click={@asking = :revise}>"Reword or hand over"</button>
    }
    if fix.allowed.has(:finish) {
      <button class="primary" on.click={@asking = :finish}>
        <Icon name={icons.check}/>"Mark done"
      </button>
    }
    if fix.allowed.has(:revive) {
      <button on.click={await Server.fixes.revive(fix.id, @decision.seen)}>"Bring it back"</button>
    }
    if fix.standing is :came_back | :answered {
      <PromiseButton causes={[fix.cause]} label="Promise another fix"/>
    }
  </div>
  match @asking {
    some(:revise) => <ReviseDialog fix={fix} on.close={@asking = none}/>
    some(:finish) => <FinishDialog
      title={fix.work.title}
      on.accept={await Server.fixes.finish(fix.id, @decision.seen, value.note)}
      on.close={@asking = none}
    />
    some(:drop) => <ReasonDialog
      question="Drop FIX-{fix.id}?"
      detail="It leaves the ranking unfinished. If it's brought back, it keeps its date and its score."
      accept="Drop it"
      on.accept={await Server.fixes.drop(fix.id, @decision.seen, value.reason)}
      on.close={@asking = none}
    />
    some(:revive) | none => {}
  }
}

data Finishing { note: Note }

view FinishDialog(title: Str, on.accept: Finishing, on.close) {
  <dialog.AlertDialog aria-label="Finish this fix" on.close={on.close()}>
    <form
      on.submit={
        await on.accept(form)
        on.close()
      }
    >
      <h2>"Is “{title}” done?"</h2>
      <p>"This can't be undone. If its cause strikes after now, it's shown as having come back."</p>
      <div><label>"What changed (optional)" <textarea name="note"></textarea></label></div>
      <FormButtons accept="It's done" on.cancel={on.close()}/>
    </form>
  </dialog.AlertDialog>
}

view ReviseDialog(fix: FixRow, on.close) {
  live team = Server.account.teammates()
  var draft = Draft.of(fix.work)

  <dialog.AlertDialog aria-label="Change this fix" on.close={on.close()}>
    <form
      edits={edit @draft}
      key={fix.id}
      on.submit={
        await Server.fixes.revise(fix.id, form)
        on.close()
      }
    >
      <h2>"Change FIX-{fix.id}"</h2>
      <Field label="What will be done" value={edit @draft.title} required/>
      <div>
        <label>
          "Who owns it"
          <select value={edit @draft.owner_id} on.change={dismiss_refusal(:owner)}>
            // The owner comes first, since one who has left isn't among the teammates.
            <option value={fix.work.owner_id}>{fix.owner_name}</option>
            for teammate in (@team else []) if teammate.id != fix.work.owner_id {
              <option value={teammate.id}>{teammate.name}</option>
            }
          </select>
        </label>
      </div>
      <small class="muted">"Its cause and the date of its promise stay as they are."</small>
      <FormButtons accept="Save" on.cancel={on.close()}/>
    </form>
  </dialog.AlertDialog>
}
