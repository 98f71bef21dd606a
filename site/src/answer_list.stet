// Answers to comebacks, with what became of each.
import locale
import ../../src/answer_listing { AnswerRow, NamedIncident }
import ../../src/answers
import ./forms { ReasonDialog }
import ./parts { CauseLink, minutes_text }

// This draws nothing if there are none.
pub view AnswerList(heading: Str, rows: [AnswerRow]) {
  if not rows.is_empty() {
    <section id="answers">
      <h2>{heading}</h2>
      <ul class="list">
        for row in rows { <AnswerItem answer={row}/> }
      </ul>
    </section>
  }
}

view AnswerItem(answer: AnswerRow) {
  var is_taking_back = false

  <li>
    <div class="answer">
      match answer.decision {
        :follow_up(fix_id, title) => <p class="decision">
          <strong>"Follow-up: "</strong>
          <a href="/fixes/{fix_id}">"FIX-{fix_id}, {title}"</a>
        </p>
        :acceptance(reason) => <p class="decision">
          <strong>"Accepted: "</strong>"“{reason.trim()}”"
        </p>
      }
      <p class="byline">
        <CauseLink cause={answer.cause}/>
        <span>"{answer.author} · {locale.date_time(answer.at)}"</span>
      </p>
      <NamedIncidents incidents={answer.incidents}/>
      if answer.fate is :taken_back(deed) {
        <p class="taken-back">
          "{deed.author} took it back on {locale.date_time(deed.at)}: “{deed.reason.trim()}”"
        </p>
      }
    </div>
    <p class="outcome">
      match answer.fate {
        :stands => <span class="status success">"Stands"</span>
        :fix_dropped => {
          <span class="status">"Doesn't stand"</span>
          <small class="muted">"Its fix is dropped"</small>
        }
        :taken_back(_) => <span class="status">"Taken back"</span>
      }
      if answer.may_take_back {
        <button class="small" on.click={@is_taking_back = true}>"Take back"</button>
      }
    </p>
    if @is_taking_back {
      <ReasonDialog
        question="Take this answer back?"
        detail="This can't be undone. The answer stays on the list but covers nothing, and no fix is changed."
        accept="Take it back"
        on.accept={await Server.answers.take_back(answer.id, value.reason)}
        on.close={@is_taking_back = false}
      />
    }
  </li>
}

view NamedIncidents(incidents: [NamedIncident]) {
  var limit = 20

  <p class="named">
    for it in incidents[..min(@limit, incidents.size)] {
      <span>
        <a href="/incidents/{it.id}">"INC-{it.id}"</a>
        " ({minutes_text(it.minutes)}"
        if it.minutes_now > it.minutes {
          ", but now {minutes_text(it.minutes_now)}, so not covered"
        }
        ")"
      </span>
    }
    if incidents.size > @limit {
      <button class="link" on.click={@limit = incidents.size}>"Show all {incidents.size}"</button>
    }
  </p>
}
