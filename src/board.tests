import calls { Edit, Seen }
import test_tabs { css }
import server/scenarios { becomes_true, wait }
import ./causes { add_cause }
import ./fixes { promise_as, work_for }
import ./incidents { outage, record_as }
import ./main { play }
import ./march { live_through_march }
import ./incident_queries
import ./model { Report }
import ./people
import ./account { joined, sign_in_by_form, signed_in }
import ./screens { fill_in_report, fill_in_work, scores }

with scenarios

test "the board ranks the open fixes, and singles out the one whose cause came back" {
  play(() => {
    shown = live_through_march().ann.send(Server.board.current())
    expect shown.ranked.map(it => (it.id, it.since_promise.minutes))
      == [(3, 135), (1, 120), (4, 30), (5, 0)]
    expect shown.came_back.map(it => (it.cause.id, it.toll.minutes)) == [(march.certificate, 55)]
    expect shown.came_back[0].fixes.map(it => (it.id, it.comeback?.minutes)) == [(2, some(55))]
    expect shown.unpromised.map(it => (it.cause.id, it.toll.minutes)) == [(march.certificate, 55)]
    expect shown.repeats.map(it => it.id) == [4, 5, 8]
    expect shown.finished_count == 2
  })
}

test "unpromised causes go by what they've cost since their last fix, unless they're retired" {
  play(() => {
    lee = live_through_march().lee
    power = add_cause(lee, "Power cut")
    _ = record_as(lee, outage("Dark", 60, [power]))
    expect unpromised_minutes(lee) == [(power, 60), (march.certificate, 55)]

    (id, work) = promise_as(lee, "Renew the sign-in certificate too", march.certificate)
    expect unpromised_minutes(lee) == [(power, 60)]
    lee.send(Server.fixes.finish(id, Seen.of(work), ""))
    lee.send(Server.causes.set_retired(power, true))
    expect unpromised_minutes(lee) == []
  })
}

fn unpromised_minutes(reader: scenarios.TestClient) -> List<(CauseId, Int)> {
  reader.send(Server.board.current()).unpromised.map(it => (it.cause.id, it.toll.minutes))
}

test "the front page shows each figure, list and bar" with test_tabs {
  play(() => {
    tab = live_through_march().ann.open_tab("/")
    expect tab.texts(css(".stats dd")) == [
      "165 min",
      "in 3 incidents",
      "4",
      "3 with a repeat",
      "1",
      "unanswered, of 2 finished",
      "25 days",
      "since Mar 1, 2027",
    ]
    expect tab.texts(css(".ranking .title")) == [
      "Deploy to a canary first",
      "Alert at 80% full",
      "Rotate logs hourly",
      "Add a second resolver",
    ]
    expect tab.texts(css(".toll strong")) == ["135 min", "120 min", "30 min", "0 min"]
    expect tab.texts(css(".toll small"))
      == ["2 incidents", "2 incidents", "1 incident", "no repeats"]
    expect tab.texts(css(".ranking .byline > span")) == [
      "Bo · promised Mar 1, 2027",
      "Ann · promised Mar 1, 2027",
      "Bo · promised Mar 8, 2027",
      "Ann · promised Mar 21, 2027",
    ]
    expect tab.texts(css(".came-back .title")) == ["Expired certificate"]
    expect tab.texts(css(".defeated a")) == ["Renew certificates automatically"]
    expect tab.texts(css(".defeated small")) == ["FIX-2 · Bo · done Mar 4, 2027"]
    expect tab.texts(css(".came-back .outage")) == ["55 min in 1 incident"]
    expect tab.texts(css(".unpromised .title")) == ["Expired certificate"]
    expect tab.texts(css(".unpromised small")) == ["55 min in 1 incident"]

    // The line is 600 hours long. INC-8 began 479 hours along it, and was half as long as INC-4.
    expect tab.count(css(".bar")) == 5
    expect tab.attribute(css(`.bar[href="/incidents/8"]`), "style") == "left: 79.8%; height: 50%;"
    expect tab.attribute(css(".quiet .promised"), "style") == "left: 80%;"
    expect tab.attribute(css(".quiet .waiting"), "style") == "left: 80%; width: 20%;"
    expect tab.texts(css(".axis span")) == ["Mar 1, 2027", "Today"]
  })
}

test "someone's own fixes keep their places in the ranking" with test_tabs {
  play(() => {
    team = live_through_march()
    tab = team.ann.open_tab("/")
    tab.click("Mine")
    expect tab.texts(css(".place")) == ["2", "4"]
    expect team.lee.open_tab(tab.address()).is_visible("You don't own any open fixes.")
  })
}

test "an open board follows a new incident, and an owner who leaves" with test_tabs {
  play(() => {
    team = live_through_march()
    tab = team.ann.open_tab("/")
    _ = record_as(team.bo, outage("Resolver down", 1_000, [march.dns]))
    expect becomes_true(
      15s,
      () => tab.texts(css(".toll strong")) == ["1,000 min", "135 min", "120 min", "30 min"],
    )

    expect tab.count(css(".badge", text: "Has left")) == 0
    team.lee.send(Server.people.set_disabled(team.bo.send(Server.account.me()).id, true))
    expect becomes_true(15s, () => tab.count(css(".badge", text: "Has left")) == 2)
  })
}

test "a new team is told where to start, and every empty list says so" with test_tabs {
  play(() => {
    expect signed_in("admin").open_tab("/").is_visible("Add causes")
    tab = joined("ann").open_tab("/")
    expect tab.is_visible("There are none yet, so ask a review lead.")
    for (link, words) in [
      ("Record an incident", "There are no causes to pick yet."),
      ("Incidents", "No incidents have been recorded."),
      ("Fixes", "Nothing has been promised."),
      ("Causes", "No causes have been added."),
    ] {
      tab.click(link)
      expect tab.has_text(css("main"), words)
    }
  })
}

test "README.md's example goes from an empty log to a ranked fix" with test_tabs {
  is_too_soon = each(false, true)
  play(() => {
    tab = test_tabs.open_tab("/")
    sign_in_by_form(tab, "admin", "a-password")
    tab.click("Causes")
    tab.click("Add a cause")
    tab.type("Name", "Full disk")
    tab.click("Add it")
    tab.click("Fixes")
    fill_in_work(tab, "Promise a fix", "Alert at 80% full", cause: "Full disk", owner: "Admin")
    tab.click("Promise it")
    wait(1m)

    tab.click("Ranking")
    tab.click("Record an incident")
    began = if is_too_soon { "2027-03-01T09:00" } else { "2027-03-01T09:01" }
    fill_in_report(tab, began, "40", ["Full disk"])
    tab.click("Record it")
    if is_too_soon {
      expect scores(tab) == ["0 min"]
      tab.click("Incidents")
      tab.click("Checkout was down")
      tab.click("Make a correction")
      tab.type("When it began", "2027-03-01T09:01")
      tab.click("Save")
    }

    tab.click("Ranking")
    expect tab.texts(css(".ranking :is(.place, .title, .toll > *)"))
      == ["1", "Alert at 80% full", "40 min", "1 incident"]
  })
}

// ## What isn't a repeat

test "an incident isn't corrected into a repeat of itself" {
  play(() => {
    lead = signed_in("admin")
    disk = add_cause(lead, "Full disk")
    (report, work) = (outage("Down", 50, [disk]), work_for(lead, "Alert"))
    id = record_as(lead, report)
    fix_id = lead.send(Server.fixes.promise(id, disk, work))
    lead.send(Server.fixes.finish(fix_id, Seen.of(work), ""))
    wait(24h)
    moving = Server.incidents.correct(id, Edit.of(report, outage("Down", 50, [disk])))
    reply = lead.post_call(moving)
    expect lead.send(Server.board.current()).came_back.is_empty()
    expect reply.status() == 400 and reply.contains("FIX-1 was promised in this incident's review")
  })
}

test "a start can move up to its own review's promise, and past any other" {
  play(() => {
    ann = live_through_march().ann
    promised_at = ann.send(Server.incident_queries.review(4)).promised[0].promised_at
    for (id, began, status) in [
      (4, promised_at + 1ms, 400),
      (4, promised_at, 200),
      (9, promised_at + 1ms, 200),
    ] {
      report = ann.send(Server.incident_queries.review(id)).report
      moving = Server.incidents.correct(id, Edit.of(report, Report { ..report, began }))
      expect ann.post_call(moving).status() == status
    }
  })
}

test "a promise isn't dated before its own incident, even if the clock is set back" {
  play(() => {
    lead = signed_in("admin")
    disk = add_cause(lead, "Full disk")
    id = record_as(lead, outage("Down", 50, [disk]))
    promising = Server.fixes.promise(id, disk, work_for(lead, "Alert"))
    scenarios.move_clock(-1h)
    expect lead.send(promising) fails e
      and e.message == "By the server's clock, this incident hasn't begun yet."
    wait(1h)
    expect lead.send(promising) == 1
  })
}

test "an outage from before the promise isn't a comeback, even if the clock is set back" {
  play(() => {
    lead = signed_in("admin")
    disk = add_cause(lead, "Full disk")
    _ = record_as(lead, outage("Down", 50, [disk], ago: 10m))
    (id, work) = promise_as(lead, "Alert", disk)
    scenarios.move_clock(-1h)
    lead.send(Server.fixes.finish(id, Seen.of(work), ""))
    shown = lead.send(Server.board.current())
    expect shown.came_back.is_empty()
    expect shown.finished_count == 1 and shown.unpromised.is_empty()
  })
}
