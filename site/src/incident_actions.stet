// The buttons that correct, withdraw and restore an incident.
import calls
import ../../src/incident_queries { Review }
import ../../src/incidents
import ./forms { ReasonDialog }

pub view IncidentActions(review: Review) {
  live id = review.incident.id
  live decision = calls.deciding_on(review.report)
  var is_withdrawing = false

  <div class="row">
    if review.incident.is_withdrawn {
      <button on.click={await Server.incidents.restore(@id, @decision.seen)}>"Restore"</button>
    } else {
      <a class="button" href="/incidents/{@id}/correct">"Make a correction"</a>
      <button class="ghost" on.click={@is_withdrawing = true}>"Withdraw"</button>
    }
  </div>
  if @is_withdrawing {
    <ReasonDialog
      question="Withdraw INC-{@id}?"
      detail="This is for a duplicate or a mistake. It stays in the log, but counts against nothing."
      accept="Withdraw it"
      on.accept={await Server.incidents.withdraw(@id, @decision.seen, value.reason)}
      on.close={@is_withdrawing = false}
    />
  }
}
