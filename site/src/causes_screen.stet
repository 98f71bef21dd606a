// The list of causes, with what each has cost.
import icons { Icon }
import locale
import extra/data_table { DataTable, column }
import ../../src/account
import ../../src/cause_queries { CauseTotals }
import ./cause_forms { AddCauseDialog }
import ./layout { Shell }
import ./parts { minutes_text }

view CausesScreen() at "/causes" in Shell {
  live causes = await Server.cause_queries.all()
  live me = await Server.account.me()
  live columns = [
    column("cause.name", "Cause", cell_class: "wrap", also_shows: ["cause.guidance"]),
    column("last_began", "Last struck"),
    column("open_fixes", "Open fixes"),
    column("incident_count", "Incidents"),
    column("minutes", "Outage in all"),
  ]
  live table = data_table.table(@causes, it => "{it.cause.id}", @columns, default_sort: "-minutes")
  var is_adding = false

  <title>"Causes"</title>
  <header>
    <hgroup>
      <h1>"Causes"</h1>
      <p>"Review leads keep this list, so that the same trouble always gets the same name."</p>
    </hgroup>
    if @me.is_lead {
      <button class="primary" on.click={@is_adding = true}>
        <Icon name={icons.plus}/>"Add a cause"
      </button>
    }
  </header>
  <DataTable table={@table} label="List of causes" empty="No causes have been added.">
    view cell(totals, field) { <Cell totals={totals} field={field}/> }
  </DataTable>
  if @is_adding { <AddCauseDialog on.close={@is_adding = false}/> }
}

view Cell(totals: CauseTotals, field: Str) {
  live cause = totals.cause

  match field {
    "cause.name" => {
      <a class="title row-link" href="/causes/{@cause.id}">{@cause.name}</a>
      if @cause.is_retired { " " <span class="badge">"Retired"</span> }
      if not @cause.guidance.is_blank() { <div class="muted">{@cause.guidance}</div> }
    }
    "last_began" => "{totals.last_began.map(at => locale.moment_date(at)) else "Never"}"
    "open_fixes" => "{totals.open_fixes}"
    "incident_count" => "{totals.incident_count}"
    else => "{minutes_text(totals.minutes)}"
  }
}
