import test_tabs { css, open_blank_tab }
import server/scenarios { TestClient, wait }
import ./account { joined, sign_in_by_form, signed_in }
import ./causes { add_cause }
import ./incident_queries
import ./main { play }
import ./march { live_through_march }
import ./screens { fill_in_report, scores, texts_at }

with scenarios

// An outage that has just begun, unless `ago` says otherwise.
pub fn outage(title: Str, minutes: Int, cause_ids: List<CauseId>, ago: Duration = 0s) -> Report {
  Report { title, began: (Clock.now() - ago).round_down(1m), minutes, cause_ids }
}

pub fn record_as(engineer: TestClient, report: Report) -> IncidentId {
  engineer.send(Server.incidents.record(report))
}

pub fn correct_as(person: TestClient, id: IncidentId, corrected: fn(Report) -> Report) {
  report = person.send(Server.incident_queries.review(id)).report
  _ = person.send(Server.incidents.correct(id, Edit.of(report, corrected(report))))
}

test "a report with an impossible date or cause is refused, as a correction too" {
  play(() => {
    (disk, ann) = (add_cause(signed_in("admin"), "Full disk"), joined("ann"))
    good = outage("Down", 5, [disk])
    id = record_as(ann, good)
    mistakes = [
      (outage("Down", 5, [disk], ago: -2m), "An outage can't begin in the future."),
      (Report { ..good, began: Moment.epoch() }, "Check the year. It's before 2000."),
      (outage("Down", 5, [disk, 99]), "That cause isn't on the list."),
      (outage("Down", 5, [disk, disk]), "Pick each cause only once."),
    ]
    for (bad, message) in mistakes {
      expect record_as(ann, bad) fails e and e.message == message
      expect ann.send(Server.incidents.correct(id, Edit.of(good, bad))) fails e
        and e.message == message
    }
  })
}

test "only its recorder or a review lead corrects, withdraws or restores an incident" {
  play(() => {
    (lead, ann, bo) = (signed_in("admin"), joined("ann"), joined("bo"))
    first = outage("Down", 5, [add_cause(lead, "Full disk")])
    longer = Report { ..first, minutes: 50 }
    for allowed in [copy ann, lead] {
      id = record_as(ann, first)
      correcting = Server.incidents.correct(id, Edit.of(first, longer))
      expect bo.send(correcting) fails e and e.kind is :forbidden
      expect allowed.send(correcting) == longer

      withdrawing = Server.incidents.withdraw(id, Seen.of(longer), "A duplicate")
      for call in [withdrawing, Server.incidents.restore(id, Seen.of(longer))] {
        expect bo.send(call) fails e and e.kind is :forbidden
        allowed.send(call)
        expect allowed.send(call) fails e and e.message.contains("already")
      }
    }
  })
}

test "a screen that's out of date can't undo a correction or a withdrawal" {
  play(() => {
    (lead, ann) = (signed_in("admin"), joined("ann"))
    first = outage("Down", 5, [add_cause(lead, "Full disk")])
    (id, longer) = (record_as(ann, first), Report { ..first, minutes: 50 })
    _ = lead.send(Server.incidents.correct(id, Edit.of(first, longer)))
    expect ann.send(Server.incidents.correct(id, Edit.of(first, Report {
      ..first,
      minutes: 6,
    }))) fails e and e.code == "changed_elsewhere"

    expect ann.send(Server.incidents.withdraw(id, Seen.of(first), "Too short")) fails e
      and e.code == "changed_elsewhere"

    lead.send(Server.incidents.withdraw(id, Seen.of(longer), "A duplicate"))
    expect ann.send(Server.incidents.correct(id, Edit.of(longer, first))) fails e
      and e.message == "This incident has been withdrawn. Restore it first."
  })
}

// ## Through the page

test "an incident is recorded once, whatever the network does, and moves the ranking"
    with test_tabs {
  play(() => {
    tab = live_through_march().bo.open_tab("/")
    tab.click("Record an incident")
    fill_in_report(tab, "2027-03-25T14:30", "100", ["dns", "disk"])
    tab.set_network(each(:ok, :lost_reply(1), :repeat(5s)))
    tab.click("Record it")
    wait(45s)
    expect tab.address() == "/incidents/10"
    expect tab.texts(css("#outstanding .title"))
      == ["Alert at 80% full", "Rotate logs hourly", "Add a second resolver"]
    expect scores(tab) == ["220 min", "135 min", "130 min", "100 min"]
  })
}

test "a start is read in the recorder's time zone" with test_tabs {
  play(() => {
    (_, tab) = (live_through_march(), open_blank_tab())
    tab.set_time_zone("Asia/Tokyo")
    tab.visit("/incidents/new")
    sign_in_by_form(tab, "bo", "a-password")

    // The fix for DNS was promised just after 18:00 in Tokyo.
    (began, score) = each(("2027-03-21T17:59", "0 min"), ("2027-03-21T18:01", "7 min"))
    fill_in_report(tab, began, "7", ["dns"])
    tab.click("Record it")
    expect tab.address() == "/incidents/10" and scores(tab)[3] == score
  })
}

test "the hour that repeats when the clocks go back is read as the first" with test_tabs {
  play(() => {
    (ann, tab) = (live_through_march().ann, open_blank_tab())
    tab.set_time_zone("America/New_York")
    tab.visit("/incidents/new")
    sign_in_by_form(tab, "bo", "a-password")
    fill_in_report(tab, "2026-11-01T01:30", "10", ["dns"])
    tab.click("Record it")
    expect tab.texts(css("header hgroup p")) == ["INC-10 · began Nov 1, 2026, 1:30 AM · 10 min"]
    expect texts_at(ann, "/incidents/10", "header hgroup p")
      == ["INC-10 · began Nov 1, 2026, 5:30 AM · 10 min"]
  })
}

test "each mistake in a report is explained, and what was typed stays" with test_tabs {
  play(() => {
    _ = add_cause(signed_in("admin"), "Full disk")
    tab = joined("ann").open_tab("/incidents/new")
    fill_in_report(tab, "2027-02-01T10:00", "0", [])
    tab.click("Record it")
    expect tab.is_visible("Enter whole minutes, from 1 to 525,600.")
    expect tab.is_visible("Pick at least one cause.")
    fill_in_report(tab, "2027-03-02T10:00", "5", ["disk"])
    tab.click("Record it")
    expect tab.is_visible("An outage can't begin in the future.")
    expect tab.value("What broke") == "Checkout was down"
  })
}

test "a correction moves the ranking, and is kept in the history" with test_tabs {
  play(() => {
    team = live_through_march()
    expect not team.bo.open_tab("/incidents/5").is_visible("Make a correction")
    expect not team.bo.open_tab("/incidents/5/correct").is_visible("Save")
    tab = team.lee.open_tab("/incidents/5")
    tab.click("Make a correction")
    fill_in_report(tab, "2027-03-05T08:00", "35", ["deploy"])
    tab.click("Save")
    expect tab.texts(css(".history p")) == [
      "Ann recorded it",
      "Lee corrected it",
      "It was called “Search index out of space”",
      "Began: Mar 15, 2027, 8:00 AM → Mar 5, 2027, 8:00 AM",
      "Length: 30 → 35 min",
      "Causes: Full disk → Full disk, Bad deploy",
    ]
    expect scores(tab) == ["170 min", "125 min", "0 min", "0 min"]
  })
}

test "a withdrawn incident counts for nothing until it's restored" with test_tabs {
  play(() => {
    tab = live_through_march().ann.open_tab("/incidents/4")
    tab.click("Withdraw")
    tab.type("Why", "It was a drill.")
    tab.click("Withdraw it")
    expect tab.texts(css(".history p"))
      == ["Ann recorded it", "Ann withdrew it", "“It was a drill.”"]
    expect scores(tab) == ["45 min", "30 min", "30 min", "0 min"]
    tab.back()
    tab.click("Restore")
    expect scores(tab) == ["135 min", "120 min", "30 min", "0 min"]
  })
}

test "a report lasts through a reload, and an edit to its write-up can be read later"
    with test_tabs {
  play(() => {
    _ = add_cause(signed_in("admin"), "Full disk")
    tab = joined("ann").open_tab("/incidents/new")
    fill_in_report(tab, "2027-02-01T10:00", "5", ["disk"])
    tab.type("What happened (optional)", "The alert was ignored for an hour.")
    wait(2s)
    tab.reload()
    tab.click("Record it")
    expect tab.texts(css(".story")) == ["The alert was ignored for an hour."]
    expect tab.texts(css(".cause")) == ["Full disk"]

    tab.click("Make a correction")
    tab.type("What happened (optional)", "The alert was missed for an hour.")
    tab.click("Save")
    tab.click("See how the write-up changed")
    expect tab.has_text(css("dialog del"), "ignored") and tab.has_text(css("dialog ins"), "missed")
  })
}
