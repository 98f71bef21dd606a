// What the front page shows until there's something to rank.
import ../../src/causes

pub view GettingStarted(is_lead: Bool) {
  live causes = Server.causes.list()

  <ol class="columns">
    <li class="card stack">
      <h2>"1. Name the causes"</h2>
      <p>"A review lead lists the ways things break here, such as a bad deploy or a full disk."</p>
      if is_lead {
        <p><a href="/causes">"Add causes"</a> " and " <a href="/people">"invite the team"</a></p>
      } else if @causes?.is_empty() == true {
        <p class="muted">"There are none yet, so ask a review lead."</p>
      }
    </li>
    <li class="card stack">
      <h2>"2. Record each outage"</h2>
      <p>"Say when it began, how long it lasted, and which causes had a part in it."</p>
    </li>
    <li class="card stack">
      <h2>"3. Promise fixes"</h2>
      <p>
        "Give each an owner. Whenever its cause strikes again, the fix climbs the ranking here."
      </p>
    </li>
  </ol>
}
