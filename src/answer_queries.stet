// What the screens show of answers.
import server/backend { User }
import ./account
import ./listing { CauseTag, Listing }
import ./model { Answer, AnswerId, CauseId, Comeback, FixId, IncidentId }
import ./state { State }

// ## The form

pub data ComebackRow { comeback: Comeback, title: Text, began: Moment }
pub data OpenFix { key id: FixId, title: Text, owner_name: Text }

// What the form for an answer is drawn from.
pub data Question {
  cause: CauseTag,
  unanswered: List<ComebackRow>,
  open_fixes: List<OpenFix>,
  may_accept: Bool,
}

export query question(user: User, db: State, cause_id: CauseId) -> Question {
  rows = Listing(db, user)
  Question {
    cause: rows.cause_tag(cause_id),
    unanswered: rows.unanswered(cause_id).map(((incident_id, incident)) => ComebackRow {
      comeback: Comeback { incident_id, minutes: incident.report.minutes },
      title: incident.report.title,
      began: incident.report.began,
    }),
    open_fixes: db.all_fixes(user)
      .filter(((_, fix)) => fix.promise.cause_id == cause_id and fix.status is :open)
      .map(((id, fix)) => OpenFix {
        id,
        title: fix.work.title,
        owner_name: account.name_of(db, fix.work.owner_id),
      }),
    may_accept: state.is_lead(user),
  }
}

// ## The answers that have been given

// `minutes` is its length when it was answered.
pub data NamedIncident { key id: IncidentId, minutes: Int, minutes_now: Int }

pub type ShownDecision = follow_up(fix_id: FixId, title: Text) | acceptance(reason: Text)
pub data TakeBack { at: Moment, author: Text, reason: Text }
pub type Fate = stands | fix_dropped | taken_back(TakeBack)

pub data AnswerRow {
  key id: AnswerId,
  at: Moment,
  author: Text,
  cause: CauseTag,
  incidents: List<NamedIncident>,
  decision: ShownDecision,
  fate: Fate,
  may_take_back: Bool,
}

// The newest comes first.
pub fn answers_where(db: State, user: User, is_wanted: fn(Answer) -> Bool) -> List<AnswerRow> {
  wanted = db.all_answers(user).filter(((_, answer)) => is_wanted(answer))
  wanted.reversed().map(((id, answer)) => answer_row(db, user, id, answer))
}

fn answer_row(db: State, user: User, id: AnswerId, answer: Answer) -> AnswerRow {
  fate = fate_of(db, user, id, answer)
  AnswerRow {
    id,
    at: answer.at,
    author: account.name_of(db, answer.author_id),
    cause: CauseTag(answer.cause_id, db.cause(user, answer.cause_id)),
    incidents: answer.comebacks.map(it => NamedIncident {
      id: it.incident_id,
      minutes: it.minutes,
      minutes_now: db.minutes_of(user, it.incident_id),
    }),
    decision: match answer.decision {
      :follow_up(fix_id) => :follow_up(fix_id, db.fix(user, fix_id).work.title)
      :acceptance(reason) => :acceptance(reason)
    },
    may_take_back: state.is_lead(user) and fate is not :taken_back(_),
    fate,
  }
}

fn fate_of(db: State, user: User, id: AnswerId, answer: Answer) -> Fate {
  if db.stands(user, id, answer) { return :stands }
  deed = db.take_back_of(user, id) else return :fix_dropped
  :taken_back(TakeBack {
    at: deed.at,
    author: account.name_of(db, deed.author_id),
    reason: deed.event,
  })
}
