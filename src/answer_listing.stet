// The answers that have been given, as a cause's, an incident's or a fix's page lists them.
import server/backend { User }
import ./account
import ./listing { CauseTag }
import ./model { Answer, AnswerId, FixId, IncidentId }
import ./state { State }

// `minutes` is its length when it was answered.
pub data NamedIncident { key id: IncidentId, minutes: Int, minutes_now: Int }

pub type ShownDecision = follow_up(fix_id: FixId, title: Text) | acceptance(reason: Text)
pub data TakeBack { at: Moment, author: Text, reason: Text }
pub type Fate = stands | fix_dropped | taken_back(TakeBack)

pub data AnswerRow {
  key id: AnswerId,
  at: Moment,
  author: Text,
  cause: CauseTag,
  incidents: List<NamedIncident>,
  decision: ShownDecision,
  fate: Fate,
  may_take_back: Bool,
}

spec fn AnswerRow.shows(self, id: AnswerId, answer: Answer, db: State) -> Bool {
  @id == id
    and @at == answer.at
    and @cause.id == answer.cause_id
    and @incidents.map(it => (it.id, it.minutes))
      == answer.comebacks.map(it => (it.incident_id, Int(it.minutes)))
    and (@fate is :stands) == db.is_standing(id, answer)
    and (@fate is :taken_back(_)) == (db.saved_take_back(id) is not none)
}

// Whether `shown` has a true row for each of these answers, the last first, and for no other.
pub spec fn are_answer_rows(shown: [AnswerRow], answers: [(AnswerId, Answer)], db: State) -> Bool {
  shown.size == answers.size and every i in 0..shown.size {
    (id, answer) = answers[answers.size - 1 - i]
    shown[i].shows(id, answer, db)
  }
}

// The newest comes first.
pub fn answer_rows(db: State, user: User, answers: [(AnswerId, Answer)]) -> List<AnswerRow> {
  claim if succeeds { are_answer_rows(result, answers, db) }

  answers.map(((id, answer)) => answer_row(db, user, id, answer)).reversed()
}

fn answer_row(db: State, user: User, id: AnswerId, answer: Answer) -> AnswerRow {
  claim if succeeds { result.shows(id, answer, db) }

  fate = fate_of(db, user, id, answer)
  AnswerRow {
    id,
    at: answer.at,
    author: account.name_of(db, answer.author_id),
    cause: listing.cause_tag(db, user, answer.cause_id),
    incidents: answer.comebacks.map(it => NamedIncident {
      id: it.incident_id,
      minutes: it.minutes,
      minutes_now: db.minutes_of(user, it.incident_id),
    }),
    decision: match answer.decision {
      :follow_up(fix_id) => :follow_up(fix_id, db.fix(user, fix_id).work.title)
      :acceptance(reason) => :acceptance(reason)
    },
    may_take_back: state.is_lead(user) and fate is not :taken_back(_),
    fate,
  }
}

fn fate_of(db: State, user: User, id: AnswerId, answer: Answer) -> Fate {
  if db.stands(user, id, answer) { return :stands }
  deed = db.take_back_of(user, id) else return :fix_dropped
  :taken_back(TakeBack {
    at: deed.at,
    author: account.name_of(db, deed.author_id),
    reason: deed.event,
  })
}
