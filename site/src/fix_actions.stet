// The buttons for whatever the server says that this user may do to a fix.
import calls
import editing { Draft }
import icons { Icon }
import widgets/dialog
import ../../src/account { Teammate }
import ../../src/fixes
import ../../src/listing { CauseTag, FixRow }
import ../../src/model { Note }
import ../../src/state { FixAction }
import ./forms { Field, FormButtons, OwnerField, PromptDialog, ReasonDialog }
import ./promise_form { PromiseButton, PromiseDialog, Promising }

pub view FixActions(fix: FixRow) {
  live decision = calls.deciding_on(fix.work)
  var asking: FixAction? = none

  <div class="row">
    if fix.standing is :open and not fix.allowed.has(:finish) {
      <small class="muted">"Only {fix.owner_name} can mark this done."</small>
    }
    if fix.allowed.has(:drop) {
      <button class="ghost" on.click={@asking = :drop}>"Drop"</button>
    }
    if fix.allowed.has(:revise) {
      <button on.click={@asking = :revise}>"Reword or hand over"</button>
    }
    if fix.allowed.has(:finish) {
      <button class="primary" on.click={@asking = :finish}>
        <Icon name={icons.check}/>"Mark done"
      </button>
    }
    if fix.allowed.has(:revive) {
      <button on.click={await Server.fixes.revive(fix.id, @decision.seen)}>"Bring it back"</button>
    }
    if fix.standing is :came_back | :answered {
      <AnotherFix cause={fix.cause}/>
    }
  </div>
  match @asking {
    some(:revise) => <ReviseDialog fix={fix} on.close={@asking = none}/>
    some(:finish) => <FinishDialog
      title={fix.work.title}
      on.accept={await Server.fixes.finish(fix.id, @decision.seen, value.note)}
      on.close={@asking = none}
    />
    some(:drop) => <ReasonDialog
      question="Drop FIX-{fix.id}?"
      detail="It leaves the ranking unfinished. If it's brought back, it keeps its date and its score."
      accept="Drop it"
      on.accept={await Server.fixes.drop(fix.id, @decision.seen, value.reason)}
      on.close={@asking = none}
    />
    some(:revive) | none => {}
  }
}

// This is only drawn for a fix that has come back, so its form closes if that stops being so.
view AnotherFix(cause: CauseTag) {
  var promising: Promising? = none

  <PromiseButton causes={[cause]} label="Promise another fix" promising={edit @promising}/>
  <PromiseDialog causes={[cause]} promising={edit @promising}/>
}

data Finishing { note: Note }

view FinishDialog(title: Str, on.accept: Finishing, on.close) {
  <PromptDialog
    label="Finish this fix"
    question="Is “{title}” done?"
    detail="This can't be undone. If its cause strikes after now, it's shown as having come back."
    accept="It's done"
    on.submit={
      // allow(unchecked-edit): The note starts blank, and replaces nothing.
      await on.accept(form)
      on.close()
    }
    on.close={on.close()}
  >
    <div><label>"What changed (optional)" <textarea name="note"></textarea></label></div>
  </PromptDialog>
}

view ReviseDialog(fix: FixRow, on.close) {
  var draft = Draft.of(fix.work)

  <dialog.AlertDialog aria-label="Change this fix" on.close={on.close()}>
    <form
      edits={edit @draft}
      key={fix.id}
      on.submit={
        await Server.fixes.revise(fix.id, form)
        on.close()
      }
    >
      <h2>"Change FIX-{fix.id}"</h2>
      <Field label="What will be done" value={edit @draft.title} required/>
      <OwnerField
        owner={Teammate { id: fix.work.owner_id, name: fix.owner_name }}
        value={edit @draft.owner_id}
      />
      <small class="muted">"Its cause and the date of its promise stay as they are."</small>
      <FormButtons accept="Save" on.cancel={on.close()}/>
    </form>
  </dialog.AlertDialog>
}
