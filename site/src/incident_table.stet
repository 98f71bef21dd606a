// Incidents as a table, for the whole log or for a part of it.
import fields
import locale
import extra/data_table { column }
import ../../src/listing { IncidentRow }
import ./parts { CauseLink, minutes_text }

// The table sorts and searches by these fields.
data Row { number: Text, cause_names: Text, incident: IncidentRow }

Row is fields.Fields

fn Row.new(incident: IncidentRow) -> Row {
  Row {
    number: "INC-{incident.id}",
    cause_names: incident.causes.map(it => it.name).join(", "),
    incident,
  }
}

pub view IncidentTable(incidents: [IncidentRow], empty: Str, has_search: Bool = false) {
  live columns = [
    column("incident.title", "Incident", cell_class: "wrap", also_shows: ["number"]),
    column("cause_names", "Causes", cell_class: "wrap"),
    column("incident.began", "Began"),
    column("incident.minutes", "Length"),
  ]
  live rows = incidents.map(it => Row(it))
  live table = data_table.table(@rows, row => row.number, @columns, default_sort: "-incident.began")

  <div class="stack">
    if has_search { <data_table.Toolbar table={@table}/> }
    <data_table.Table table={@table} label="Incident log" empty={empty}>
      view cell(row, field) { <Cell incident={row.incident} field={field}/> }
    </data_table.Table>
    if incidents.size > 10 { <data_table.Footer table={@table}/> }
  </div>
}

view Cell(incident: IncidentRow, field: Str) {
  match field {
    "incident.title" => {
      <a class="title row-link" href="/incidents/{incident.id}">{incident.title}</a>
      if incident.is_withdrawn { " " <span class="badge">"Withdrawn"</span> }
      <small class="reference">"INC-{incident.id}"</small>
    }
    "cause_names" => <span class="tags">
      for cause in incident.causes { <CauseLink cause={cause}/> }
    </span>
    "incident.began" => <time>{locale.date_time(incident.began)}</time>
    else => <span class="length" class.struck={incident.is_withdrawn}>
      {minutes_text(incident.minutes)}
    </span>
  }
}
