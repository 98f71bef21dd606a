// What the screens about fixes show.
import server/backend { User }
import ./answer_listing { AnswerRow, answer_rows }
import ./history
import ./listing { FixRow, IncidentRow, Listing }
import ./model { FixId }
import ./scoring
import ./state { State }

export query all(user: User, db: State) -> List<FixRow> {
  claim if succeeds { listing.are_fix_rows(result, db.saved_fixes(), db) }

  rows = Listing(db, user)
  rows.fix_rows(rows.fixes)
}

pub data FixDetails {
  fix: FixRow,
  place: Int?,  // in the ranking, if it's open
  open_count: Int,
  origin: IncidentRow?,
  incidents: List<IncidentRow>,  // all that have its cause, whether or not they count
  history: List<history.Line>,
  answers: List<AnswerRow>,  // those that have it as their follow-up
}

export query details(user: User, db: State, id: FixId) -> FixDetails {
  claim if succeeds { result.fix.id == id and result.fix.is_true_to(db) }

  claim if succeeds {
    answer_listing.are_answer_rows(
      result.answers,
      db.saved_answers().filter(((_, answer)) => answer.decision == :follow_up(id)),
      db,
    )
  }

  (fix, rows) = (db.fix(user, id), Listing(db, user))
  ranked = scoring.ranking(rows.fixes, rows.log)
  FixDetails {
    fix: rows.fix_row(id, fix),
    place: ranked.find_where(it => it.id == id).map(index => index + 1),
    open_count: ranked.size,
    origin: fix.promise.incident_id.map(
      origin => listing.incident_row(db, user, origin, db.incident(user, origin))
    ),
    incidents: rows.incidents_of(fix.promise.cause_id),
    history: db.history_of_fix(user, id).map(entry => history.fix_line(db, entry)),
    answers: answer_rows(
      db,
      user,
      db.all_answers(user).filter(((_, answer)) => answer.decision == :follow_up(id)),
    ),
  }
}
