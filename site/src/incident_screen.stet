// One incident's review: what happened, what had already been promised, and what's promised now.
import locale
import ../../src/incident_queries { Review }
import ./answer_list { AnswerList }
import ./history_list { HistoryList }
import ./incident_actions { IncidentActions }
import ./layout { Shell }
import ./parts { CauseLink, FixList, minutes_text }
import ./promise_form { PromiseButton, PromiseDialog, Promising }

view IncidentScreen(id: Int) at "/incidents/{id}" in Shell {
  live review = await Server.incident_queries.review(id)
  live incident = @review.incident

  <title>"INC-{id}: {@incident.title}"</title>
  <header>
    <hgroup>
      <h1>{@incident.title}</h1>
      <p>
        "INC-{id} · began {locale.date_time(@incident.began)} · "
        <span class="outage">{minutes_text(@incident.minutes)}</span>
      </p>
      <div class="tags">
        for cause in @incident.causes { <CauseLink cause={cause}/> }
      </div>
    </hgroup>
    if @review.may_correct { <IncidentActions review={@review}/> }
  </header>
  if @incident.is_withdrawn {
    <p class="alert">"This incident has been withdrawn, so it counts against nothing."</p>
  }
  <div class="with-aside">
    <div class="sections">
      if not @review.report.story.is_blank() {
        <section><h2>"What happened"</h2><p class="story">{@review.report.story}</p></section>
      }
      <EarlierPromises review={@review}/>
      <AnswerList heading="Answers that name it" rows={@review.answers}/>
      <NewPromises review={@review}/>
    </div>
    <HistoryList lines={@review.history}/>
  </div>
}

view EarlierPromises(review: Review) {
  if not review.outstanding.is_empty() {
    <section id="outstanding" class="card alarming">
      <hgroup>
        <h2>"It happened again"</h2>
        <p>"These fixes had been promised, but not finished, when it began."</p>
      </hgroup>
      <FixList fixes={review.outstanding}/>
    </section>
  }
  if not review.defeated.is_empty() {
    <section id="defeated" class="card alarming">
      <hgroup>
        <h2>"It came back anyway"</h2>
        <p>"These fixes had been finished when it began."</p>
      </hgroup>
      <FixList fixes={review.defeated}/>
    </section>
  }
}

view NewPromises(review: Review) {
  live incident = review.incident
  var promising: Promising? = none

  <section id="promised">
    <div class="row spread">
      <h2>"Promised in this review"</h2>
      if not @incident.is_withdrawn {
        <PromiseButton
          causes={@incident.causes}
          incident_id={@incident.id}
          promising={edit @promising}
        />
      }
      <PromiseDialog causes={@incident.causes} promising={edit @promising}/>
    </div>
    <FixList fixes={review.promised}/>
  </section>
}
