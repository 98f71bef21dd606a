// The buttons that correct, withdraw and restore an incident.
import calls
import widgets/dialog
import ../../src/incident_queries { Review }
import ../../src/incidents
import ./layout { FormButtons }

pub view IncidentActions(review: Review) {
  live id = review.incident.id
  live decision = calls.deciding_on(review.report)
  var is_withdrawing = false

  <div class="row">
    if review.incident.is_withdrawn {
      <button on.click={await Server.incidents.restore(@id, @decision.seen)}>"Restore"</button>
    } else {
      <a class="button" href="/incidents/{@id}/correct">"Correct"</a>
      <button class="ghost" on.click={@is_withdrawing = true}>"Withdraw"</button>
    }
  </div>
  if @is_withdrawing {
    <dialog.Dialog aria-label="Withdraw this incident" on.close={@is_withdrawing = false}>
      <form
        on.submit={
          await Server.incidents.withdraw(@id, @decision.seen, form)
          @is_withdrawing = false
        }
      >
        <h2>"Withdraw INC-{@id}?"</h2>
        <p>
          "This is for a duplicate or a mistake. It stays in the log, but counts against nothing."
        </p>
        <div><label>"Why" <textarea name="reason" required></textarea></label></div>
        <FormButtons accept="Withdraw it" on.cancel={@is_withdrawing = false}/>
      </form>
    </dialog.Dialog>
  }
}
