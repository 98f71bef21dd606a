// One cause, with everything that it has done and everything that was promised about it.
import ../../src/account
import ../../src/answer_queries { Question }
import ../../src/cause_queries { CauseTotals }
import ./answer_form { AnswerButton, AnswerDialog }
import ./answer_list { AnswerList }
import ./cause_forms { CauseActions }
import ./incident_table { IncidentTable }
import ./layout { Shell }
import ./parts { AgeStat, FixList, Stat, incidents_text, minutes_text, toll_text }
import ./promise_form { PromiseButton, PromiseDialog, Promising }
import ./timeline { Chart }

view CauseScreen(id: Int) at "/causes/{id}" in Shell {
  live details = await Server.cause_queries.details(id)
  live me = await Server.account.me()
  live cause = @details.totals.cause
  live unanswered = @details.unanswered
  var question: Question? = none
  var promising: Promising? = none

  <title>{@cause.name}</title>
  <header>
    <hgroup>
      <h1>{@cause.name}</h1>
      if not @cause.guidance.is_blank() { <p>{@cause.guidance}</p> }
    </hgroup>
    <div class="row">
      if @me.is_lead { <CauseActions cause={@cause}/> }
      <PromiseButton causes={[@cause]} promising={edit @promising}/>
      <PromiseDialog causes={[@cause]} promising={edit @promising}/>
    </div>
  </header>
  if @cause.is_retired {
    <p class="alert">"This cause is retired, so it can't be picked for a new incident or fix."</p>
  }
  <AnswerDialog question={edit @question}/>
  <div class="sections">
    if not @unanswered.incident_ids.is_empty() {
      <div id="unanswered" class="card alarming row spread">
        <hgroup>
          <h2>"Came back anyway"</h2>
          <p>"{toll_text(@unanswered.minutes, @unanswered.incident_ids.size)}, with no answer"</p>
        </hgroup>
        <AnswerButton cause={@cause} is_lead={@me.is_lead} question={edit @question}/>
      </div>
    }
    <Figures totals={@details.totals} fix_count={@details.fixes.size}/>
    if not @details.incidents.is_empty() { <Chart incidents={@details.incidents}/> }
    <section id="fixes"><h2>"Fixes"</h2><FixList fixes={@details.fixes}/></section>
    <AnswerList heading="Answers to its comebacks" rows={@details.answers}/>
    <section>
      <h2>"Incidents"</h2>
      <IncidentTable incidents={@details.incidents} empty="It hasn't caused an incident."/>
    </section>
  </div>
}

view Figures(totals: CauseTotals, fix_count: Int) {
  <dl class="stats">
    <Stat
      label="Outage in all"
      figure={minutes_text(totals.minutes)}
      note="in {incidents_text(totals.incident_count)}"
    />
    <Stat label="Open fixes" figure="{totals.open_fixes}" note="of {fix_count} promised"/>
    if totals.last_ended is some(ended) {
      if ended > parts.now {
        <Stat label="Quiet for" figure="0 days" note="an outage is still going on"/>
      } else {
        <AgeStat label="Quiet for" since={ended}/>
      }
    }
  </dl>
}
