import calls { Seen }
import test_tabs { css }
import server/scenarios { wait }
import ./account { signed_in }
import ./causes { add_cause }
import ./fixes { promise_as }
import ./incidents { outage, record_as }
import ./main { play }
import ./march { live_through_march }
import ./fix_queries

with scenarios, test_tabs

test "the log lists incidents by when they began, and finds them by cause or number" {
  play(() => {
    tab = live_through_march().bo.open_tab("/incidents")
    expect tab.texts(css(".reference")) == [8, 7, 5, 6, 4, 3, 2, 1, 9].map(id => "INC-{id}")
    expect tab.texts(css(".length")) == [45, 55, 30, 500, 90, 15, 25, 40, 200].map(it => "{it} min")
    expect tab.texts(css(".struck")) == ["500 min"]
    tab.type(css("input[type=search]"), "bad deploy")
    wait(1s)
    expect tab.texts(css(".reference")) == ["INC-8", "INC-4"]
    tab.type(css("input[type=search]"), "inc-7")
    wait(1s)
    expect tab.texts(css("tbody .title")) == ["Sign-in certificate expired"]
  })
}

test "a review tells earlier promises, finished fixes and its own promises apart" {
  play(() => {
    tab = live_through_march().bo.open_tab("/incidents/4")
    expect tab.texts(css("header hgroup p")) == ["INC-4 · began Mar 8, 2027, 7:00 AM · 90 min"]
    expect tab.texts(css("#outstanding .title"))
      == ["Alert at 80% full", "Deploy to a canary first"]
    expect tab.texts(css("#outstanding .score"))
      == ["120 min since promised", "135 min since promised"]
    expect tab.texts(css("#promised .title")) == ["Rotate logs hourly"]

    tab.visit("/incidents/3")
    expect tab.texts(css("#outstanding .title")) == ["Renew certificates automatically"]
    expect tab.count(css("#defeated")) == 0
    tab.visit("/incidents/7")
    expect tab.texts(css("#defeated .score")) == ["55 min since done"]
    expect tab.count(css("#outstanding")) == 0

    // The first was withdrawn, and the second began before any promise.
    for id in [6, 9] {
      tab.visit("/incidents/{id}")
      expect tab.texts(css(".sections h2")) == ["Promised in this review"]
    }

    tab.visit("/incidents/99")
    expect tab.is_visible("There's no such incident.")
  })
}

test "an incident at the very moment of a promise or a finish isn't after it" {
  play(() => {
    lead = signed_in("admin")
    disk = add_cause(lead, "Full disk")
    (fix_id, work) = promise_as(lead, "Alert", disk)
    wait(1h)
    lead.send(Server.fixes.finish(fix_id, Seen.of(work), ""))
    wait(1h)
    fix = lead.send(Server.fix_queries.details(fix_id)).fix
    done_at = fix.done_at else panic("it was finished")
    for (began, outstanding, defeated) in [
      (fix.promised_at, 0, 0),
      (fix.promised_at + 1ms, 1, 0),
      (done_at, 1, 0),
      (done_at + 1ms, 0, 1),
    ] {
      id = record_as(lead, Report { ..outage("Down", 5, [disk]), began })
      shown = lead.send(Server.incident_queries.review(id))
      expect shown.outstanding.size == outstanding and shown.defeated.size == defeated
    }
  })
}
