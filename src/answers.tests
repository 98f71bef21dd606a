// On March 26, the only comeback is INC-7, an expired certificate that took 55 minutes.
import server/scenarios { TestClient, wait }
import ./answer_queries
import ./fix_queries
import ./fixes { work_for }
import ./incident_queries
import ./incidents { correct_as, outage, record_as }
import ./main { play }
import ./march { Team, certificate, deploy, live_through_march }
import ./model { IncidentId, Report }

with scenarios

// The list that a form would show if it were opened now.
pub fn seen_by(reader: TestClient, cause_id: CauseId) -> Seen<List<Comeback>> {
  Seen.of(reader.send(Server.answer_queries.question(cause_id)).unanswered.map(it => it.comeback))
}

// Ann answers for the certificate by promising FIX-8, for Bo.
pub fn promise_alert(team: Team) -> Seen<Work> {
  work = work_for(team.bo, "Alert 14 days before expiry")
  id = team.ann.send(
    Server.answers.promise(none, certificate, seen_by(team.ann, certificate), work)
  )
  expect id == 8
  Seen.of(work)
}

pub fn accept_as(
  lead: TestClient,
  cause_id: CauseId,
  reason: Str = "That service closes in April",
) {
  lead.send(Server.answers.accept(cause_id, seen_by(lead, cause_id), reason))
}

// That list, as each incident's number and length.
pub fn unanswered_for(reader: TestClient, cause_id: CauseId) -> List<(IncidentId, Int)> {
  seen_by(reader, cause_id).value.map(it => (it.incident_id, Int(it.minutes)))
}

test "an answer is refused if the list or a length has changed, and no promise is saved" {
  play(() => {
    Team { lee, ann, bo } = live_through_march()
    report = outage("Down", 10, [deploy])
    (first, second) = (record_as(bo, report), record_as(bo, report))
    seen = seen_by(ann, deploy)
    match each(0..5) {
      0 => _ = record_as(bo, report)
      1 => bo.send(Server.incidents.withdraw(first, Seen.of(report), "A duplicate"))
      2 => correct_as(bo, second, it => Report { ..it, minutes: 9 })
      3 => correct_as(bo, second, it => Report { ..it, minutes: 11 })
      else => {  // This leaves the count and the minutes as they were.
        correct_as(bo, second, it => Report { ..it, cause_ids: [march.dns] })
        _ = record_as(bo, report)
      }
    }

    (before, work) = (unanswered_for(ann, deploy), work_for(bo, "Mend it"))
    for reply in [
      ann.post_call(Server.answers.follow_up(deploy, seen, 3)),
      ann.post_call(Server.answers.promise(none, deploy, seen, work)),
      ann.post_call(Server.answers.promise(before[0].0, deploy, seen, work)),
      lee.post_call(Server.answers.accept(deploy, seen, "Rare")),
    ] {
      expect reply.contains("The comebacks have changed")
    }

    expect unanswered_for(ann, deploy) == before and ann.send(Server.fix_queries.all()).size == 7
  })
}

test "a change that leaves the list and its lengths alone doesn't stop an answer" {
  play(() => {
    Team { lee, bo, .. } = live_through_march()
    _ = record_as(bo, outage("Down", 10, [certificate], ago: 24h))
    seen = seen_by(lee, certificate)
    correct_as(bo, 7, _ => outage("Renamed, and now the latest", 55, [deploy, certificate]))
    lee.send(Server.answers.accept(certificate, seen, "Rare"))
    expect unanswered_for(lee, certificate) == [] and unanswered_for(lee, deploy) == [(7, 55)]
  })
}

test "there's no answer without a comeback, a cause, a fix or an owner" {
  play(() => {
    lee = live_through_march().lee
    seen = seen_by(lee, certificate)
    expect accept_as(lee, each(deploy, march.disk)) fails e
      and e.message.contains("no comebacks left")
    expect lee.send(Server.answers.accept(99, seen, "Rare")) fails e and e.kind is :not_found
    expect lee.send(Server.answers.follow_up(certificate, seen, 99)) fails e
      and e.kind is :not_found
    unowned = Work { title: "Alert", owner_id: "nobody" }
    expect lee.send(Server.answers.promise(none, certificate, seen, unowned)) fails e
      and e.message == "That person can't sign in. Pick another owner."
    expect unanswered_for(lee, certificate) == [(7, 55)]
  })
}

test "a follow-up is only promised from the review of one of its cause's unanswered comebacks" {
  play(() => {
    Team { lee, ann, .. } = live_through_march()
    accept_as(lee, certificate)
    report = outage("Expired again", 10, [certificate])
    (fresh, withdrawn) = (record_as(ann, report), record_as(ann, report))
    ann.send(Server.incidents.withdraw(withdrawn, Seen.of(report), "A duplicate"))
    of_another_cause = record_as(ann, outage("Bad config", 10, [deploy]))
    (seen, work) = (seen_by(ann, certificate), work_for(ann, "Alert"))

    // INC-3 began before FIX-2 was finished, and INC-7 is answered.
    for id in [3, 7, withdrawn, of_another_cause, 99] {
      expect ann.send(Server.answers.promise(id, certificate, seen, work)) fails e
        and e.message.contains("INC-{id} no longer needs an answer")
    }

    expect ann.send(Server.answers.promise(fresh, certificate, seen, work)) == 8
    expect ann.send(Server.incident_queries.review(fresh)).promised.map(it => it.id) == [8]
    expect unanswered_for(ann, certificate) == []
  })
}

test "an incident that loses its cause and regains it keeps its answer" {
  play(() => {
    Team { lee, bo, .. } = live_through_march()
    accept_as(lee, certificate)
    for cause_id in [march.dns, certificate] {
      correct_as(bo, 7, it => Report { ..it, cause_ids: [cause_id] })
    }

    expect unanswered_for(lee, certificate) == []
  })
}

test "an incident keeps its answer when its start, title or write-up is corrected" {
  play(() => {
    team = live_through_march()
    bo = team.bo
    bo.send(Server.fixes.finish(8, promise_alert(team), ""))
    wait(48h)
    correct_as(bo, 7, it => Report { ..it, title: "Renamed", story: "Rewritten" })
    expect unanswered_for(bo, certificate) == []

    // This moves it to March 27, after its own follow-up was finished.
    correct_as(bo, 7, it => Report { ..it, began: it.began + 6 * 24h })
    expect unanswered_for(bo, certificate) == []
    expect bo.send(Server.fix_queries.details(8)).fix.standing is :answered
  })
}

test "only a saved answer is taken back, and only once" {
  play(() => {
    lee = live_through_march().lee
    taking_back = Server.answers.take_back(1, "It's staying open")
    expect lee.send(taking_back) fails e and e.kind is :not_found
    accept_as(lee, certificate)
    lee.send(taking_back)
    expect unanswered_for(lee, certificate) == [(7, 55)]
    expect lee.send(taking_back) fails e and e.message == "This answer has already been taken back."
  })
}

test "a follow-up stands while its fix is open or finished, and not while it's dropped" {
  play(() => {
    team = live_through_march()
    alert = promise_alert(team)
    expect unanswered_for(team.ann, certificate) == []
    team.lee.send(Server.fixes.drop(8, alert, "Too noisy"))
    expect unanswered_for(team.ann, certificate) == [(7, 55)]
    team.lee.send(Server.fixes.revive(8, alert))
    team.bo.send(Server.fixes.finish(8, alert, ""))
    expect unanswered_for(team.ann, certificate) == []
  })
}
