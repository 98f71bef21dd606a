// What the two forms that can answer comebacks share: the answer's own, and a review's promise.
import calls { CallError, Seen }
import locale
import ../../src/answer_queries { ComebackRow }
import ../../src/model { Comeback }
import ./parts { minutes_text, toll_text }

pub fn seen_in(rows: [ComebackRow]) -> Seen<List<Comeback>> {
  // allow(unchecked-edit): No refresh changes a form's rows, so they're what has been read.
  Seen.of(rows.map(it => it.comeback))
}

// Returns `refusal`, to be shown. If that says that the list is out of date, it first has `refetch`
// get the new one, and returns that call's failure instead if there is one.
pub fn with_new_list(take refusal: CallError, refetch: fn() fails CallError) -> CallError {
  if refusal.code == "changed_elsewhere" {
    refetch() catch failure { return failure }
  }

  refusal
}

pub fn follow_up_news(fix_id: Int) -> Text {
  "FIX-{fix_id} is promised as the follow-up. Its clock starts now."
}

pub view Unanswered(rows: [ComebackRow]) {
  if rows.is_empty() {
    <p class="muted">"Nothing is unanswered now."</p>
  } else {
    <div>
      <ul class="list unanswered">
        for row in rows key row.comeback.incident_id {
          <li>
            <div>
              <span class="headline">{row.title}</span>
              <small>"INC-{row.comeback.incident_id} · {locale.date_time(row.began)}"</small>
            </div>
            <span class="outcome outage">{minutes_text(row.comeback.minutes)}</span>
          </li>
        }
      </ul>
      <p class="muted">
        "Your answer covers just these: "
        "{toll_text(rows.sum(it => it.comeback.minutes), rows.size)}."
      </p>
    </div>
  }
}
