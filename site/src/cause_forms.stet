// What a review lead does to the list of causes.
import editing { Draft }
import widgets/dialog
import ../../src/causes
import ../../src/listing { CauseTag }
import ../../src/model { CauseWording }
import ./forms { Field, FormButtons }

pub view AddCauseDialog(on.close) {
  var draft = Draft<CauseWording>.blank()

  <dialog.AlertDialog aria-label="New cause" on.close={on.close()}>
    <form
      edits={edit @draft}
      key={1}
      on.submit={
        _ = await Server.causes.add(form)
        on.close()
      }
    >
      <h2>"Add a cause"</h2>
      <WordingFields wording={edit @draft}/>
      <FormButtons accept="Add it" on.cancel={on.close()}/>
    </form>
  </dialog.AlertDialog>
}

pub view CauseActions(cause: CauseTag) {
  var is_rewording = false

  if cause.is_retired {
    <button on.click={await Server.causes.set_retired(cause.id, false)}>
      "Put it back on the list"
    </button>
  } else {
    <button class="ghost" on.click={await Server.causes.set_retired(cause.id, true)}>
      "Retire"
    </button>
  }
  <button on.click={@is_rewording = true}>"Reword"</button>
  if @is_rewording {
    <RewordDialog cause={cause} on.close={@is_rewording = false}/>
  }
}

view RewordDialog(cause: CauseTag, on.close) {
  var draft = Draft.of(CauseWording { name: cause.name, guidance: cause.guidance })

  <dialog.AlertDialog aria-label="Reword this cause" on.close={on.close()}>
    <form
      edits={edit @draft}
      key={cause.id}
      on.submit={
        await Server.causes.reword(cause.id, form)
        on.close()
      }
    >
      <h2>"Reword this cause"</h2>
      <WordingFields wording={edit @draft}/>
      <small class="muted">
        "Its incidents and fixes stay with it, so keep the meaning the same."
      </small>
      <FormButtons accept="Save" on.cancel={on.close()}/>
    </form>
  </dialog.AlertDialog>
}

view WordingFields(edit wording: Draft<CauseWording>) {
  <Field label="Name" value={edit @wording.name} placeholder="Expired certificate" required/>
  <div>
    <label>"When to pick it (optional)" <textarea value={edit @wording.guidance}></textarea></label>
  </div>
}
