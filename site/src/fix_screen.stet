// One fix, with the incidents that make up its score.
import locale
import ../../src/fix_queries { FixDetails }
import ./answer_list { AnswerList }
import ./fix_actions { FixActions }
import ./history_list { HistoryList }
import ./incident_table { IncidentTable }
import ./layout { Shell }
import ./parts { AgeStat, CauseLink, Owner, StandingBadge, Stat, TollStat }
import ./timeline { Chart }

view FixScreen(id: Int) at "/fixes/{id}" in Shell {
  live details = await Server.fix_queries.details(id)
  live fix = @details.fix
  live counted = @details.incidents.filter(it => @fix.since_promise.incident_ids.has(it.id))

  <title>"FIX-{id}: {@fix.work.title}"</title>
  <header>
    <hgroup>
      <h1>{@fix.work.title}</h1>
      <p>
        "FIX-{id} · owned by "
        <Owner fix={@fix}/>
        " · promised {locale.date_time(@fix.promised_at)}"
      </p>
      <div class="row">
        <StandingBadge standing={@fix.standing}/>
        <CauseLink cause={@fix.cause}/>
        if @details.origin is some(origin) {
          <span class="muted">
            "From the review of " <a href="/incidents/{origin.id}">{origin.title}</a>
          </span>
        }
      </div>
    </hgroup>
    <FixActions fix={@fix}/>
  </header>
  <div class="with-aside">
    <div class="sections">
      <Figures details={@details}/>
      if not @details.incidents.is_empty() { <Chart incidents={@details.incidents} fix={@fix}/> }
      <AnswerList heading="Answers that name it" rows={@details.answers}/>
      <section>
        <h2>"Incidents since the promise"</h2>
        <IncidentTable incidents={@counted} empty="Its cause hasn't struck since."/>
      </section>
    </div>
    <HistoryList lines={@details.history}/>
  </div>
}

view Figures(details: FixDetails) {
  live fix = details.fix

  <dl class="stats">
    if details.place is some(place) {
      <Stat label="Rank" figure="#{place}" note="of {details.open_count} open"/>
    }
    <TollStat label="Outage since the promise" toll={@fix.since_promise}/>
    if @fix.comeback is some(toll) {
      <TollStat label="Came back since it was done" toll={toll}/>
    } else if @fix.done_at is some(done_at) {
      <AgeStat label="Has held for" since={done_at}/>
    } else if @fix.standing is :open {
      <AgeStat label="Open for" since={@fix.promised_at}/>
    }
  </dl>
}
