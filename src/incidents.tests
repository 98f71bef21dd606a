import server/scenarios { TestClient }
import ./account { joined, signed_in }
import ./causes { add_cause }
import ./main { play }

with scenarios

// An outage that has just begun, unless `ago` says otherwise.
pub fn outage(title: Str, minutes: Int, cause_ids: List<CauseId>, ago: Duration = 0s) -> Report {
  Report { title, began: (Clock.now() - ago).round_down(1m), minutes, cause_ids }
}

pub fn record_as(engineer: TestClient, report: Report) -> IncidentId {
  engineer.send(Server.incidents.record(report))
}

test "a report with an impossible date or cause is refused, as a correction too" {
  play(() => {
    (disk, ann) = (add_cause(signed_in("admin"), "Full disk"), joined("ann"))
    good = outage("Down", 5, [disk])
    id = record_as(ann, good)
    mistakes = [
      (outage("Down", 5, [disk], ago: -2m), "An outage can't begin in the future."),
      (Report { ..good, began: Moment.epoch() }, "Check the year. It's before 2000."),
      (outage("Down", 5, [disk, 99]), "That cause isn't on the list."),
      (outage("Down", 5, [disk, disk]), "Pick each cause only once."),
    ]
    for (bad, message) in mistakes {
      expect record_as(ann, bad) fails e and e.message == message
      expect ann.send(Server.incidents.correct(id, Edit.of(good, bad))) fails e
        and e.message == message
    }
  })
}

test "only its recorder or a review lead corrects, withdraws or restores an incident" {
  play(() => {
    (lead, ann, bo) = (signed_in("admin"), joined("ann"), joined("bo"))
    first = outage("Down", 5, [add_cause(lead, "Full disk")])
    longer = Report { ..first, minutes: 50 }
    for allowed in [copy ann, lead] {
      id = record_as(ann, first)
      correcting = Server.incidents.correct(id, Edit.of(first, longer))
      expect bo.send(correcting) fails e and e.kind is :forbidden
      expect allowed.send(correcting) == longer

      withdrawing = Server.incidents.withdraw(id, Seen.of(longer), "A duplicate")
      for call in [withdrawing, Server.incidents.restore(id, Seen.of(longer))] {
        expect bo.send(call) fails e and e.kind is :forbidden
        allowed.send(call)
        expect allowed.send(call) fails e and e.message.contains("already")
      }
    }
  })
}

test "a screen that's out of date can't undo a correction or a withdrawal" {
  play(() => {
    (lead, ann) = (signed_in("admin"), joined("ann"))
    first = outage("Down", 5, [add_cause(lead, "Full disk")])
    (id, longer) = (record_as(ann, first), Report { ..first, minutes: 50 })
    _ = lead.send(Server.incidents.correct(id, Edit.of(first, longer)))
    expect ann.send(Server.incidents.correct(id, Edit.of(first, Report {
      ..first,
      minutes: 6,
    }))) fails e and e.code == "changed_elsewhere"

    expect ann.send(Server.incidents.withdraw(id, Seen.of(first), "Too short")) fails e
      and e.code == "changed_elsewhere"

    lead.send(Server.incidents.withdraw(id, Seen.of(longer), "A duplicate"))
    expect ann.send(Server.incidents.correct(id, Edit.of(longer, first))) fails e
      and e.message == "This incident has been withdrawn. Restore it first."
  })
}
