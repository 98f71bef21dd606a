// Every fix that has been promised, whatever became of it.
import fields
import locale
import extra/data_table { DataTable, Query, column }
import ../../src/causes
import ../../src/fix_queries
import ../../src/listing { FixRow }
import ./layout { Shell }
import ./parts { CauseLink, Owner, StandingBadge, minutes_text, standing_label }
import ./promise_form { PromiseButton, PromiseDialog, Promising }

// The table sorts, searches and filters by these fields.
data Row { number: Text, standing: Text, fix: FixRow }

Row is fields.Fields

view FixesScreen(
  edit search: Text = "",
  edit filter: Text = "",
  edit sort: Text = "",
  edit page: Int = 1,
  edit page_size: Int = 25,
) at "/fixes" in Shell {
  live fixes = await Server.fix_queries.all()
  live causes = await Server.causes.list()
  live rows =
    @fixes.map(fix => Row { number: "FIX-{fix.id}", standing: standing_label(fix.standing), fix })
  live columns = [
    column("fix.work.title", "Fix", cell_class: "wrap", also_shows: ["number"]),
    column("standing", "Status", filter: true),
    column("fix.cause.name", "Cause", filter: true),
    column("fix.owner_name", "Owner", filter: true),
    column("fix.promised_at", "Promised"),
    column("fix.since_promise.minutes", "Outage since"),
  ]
  live query = Query {
    search: @search,
    filter: @filter,
    sort: @sort,
    page: @page,
    page_size: @page_size,
  }

  live table = data_table.table(
    @rows,
    row => row.number,
    @columns,
    @query,
    default_sort: "-fix.promised_at",
    on.query: (@search, @filter, @sort, @page, @page_size) = value.parts(),
  )

  var promising: Promising? = none

  <title>"Fixes"</title>
  <header>
    <hgroup>
      <h1>"Fixes"</h1>
      <p>"Every promise, and what became of it."</p>
    </hgroup>
    <PromiseButton causes={@causes} promising={edit @promising}/>
    <PromiseDialog causes={@causes} promising={edit @promising}/>
  </header>
  <DataTable table={@table} label="Promised fixes" empty="Nothing has been promised.">
    view cell(row, field) { <Cell fix={row.fix} field={field}/> }
  </DataTable>
}

view Cell(fix: FixRow, field: Str) {
  match field {
    "fix.work.title" => {
      <a class="title row-link" href="/fixes/{fix.id}">{fix.work.title}</a>
      " " <small class="reference">"FIX-{fix.id}"</small>
    }
    "standing" => <StandingBadge standing={fix.standing}/>
    "fix.cause.name" => <CauseLink cause={fix.cause}/>
    "fix.owner_name" => <Owner fix={fix}/>
    "fix.promised_at" => <time>{locale.moment_date(fix.promised_at)}</time>
    else => <span class="score">{minutes_text(fix.since_promise.minutes)}</span>
  }
}
