// What the screens show of answers.
import server/backend { User }
import ./listing { CauseTag, Listing }
import ./model { CauseId, Comeback, FixId }
import ./account
import ./state { State }

pub data ComebackRow { comeback: Comeback, title: Text, began: Moment }
pub data OpenFix { key id: FixId, title: Text, owner_name: Text }

// What the form for an answer is drawn from.
pub data Question {
  cause: CauseTag,
  unanswered: List<ComebackRow>,
  open_fixes: List<OpenFix>,
  may_accept: Bool,
}

export query question(user: User, db: State, cause_id: CauseId) -> Question {
  rows = Listing(db, user)
  Question {
    cause: rows.cause_tag(cause_id),
    unanswered: rows.unanswered(cause_id).map(((incident_id, incident)) => ComebackRow {
      comeback: Comeback { incident_id, minutes: incident.report.minutes },
      title: incident.report.title,
      began: incident.report.began,
    }),
    open_fixes: db.all_fixes(user)
      .filter(((_, fix)) => fix.promise.cause_id == cause_id and fix.status is :open)
      .map(((id, fix)) => OpenFix {
        id,
        title: fix.work.title,
        owner_name: account.name_of(db, fix.work.owner_id),
      }),
    may_accept: state.is_lead(user),
  }
}
