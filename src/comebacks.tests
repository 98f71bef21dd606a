// What "Came back anyway" and "Nothing promised" show as comebacks arrive and are answered. Most
// scenes start on March 26 of the month in march.tests.
import calls { Seen }
import test_tabs { css }
import server/scenarios { TestClient, kill, start, wait }
import ./account { signed_in }
import ./answers { accept_as, promise_alert, seen_by }
import ./causes { add_cause }
import ./fix_queries
import ./fixes { promise_as }
import ./incident_queries
import ./incidents { correct_as, outage, record_as }
import ./main { play }
import ./march { Team, certificate, certificate_row, certificate_toll, deploy, live_through_march }
import ./model { Report }
import ./people { id_of }
import ./screens { came_back, expect_empty_panels, nothing_promised, status_of, texts_at }

with scenarios, test_tabs

const back_to_march_10 = 16 * 24h

fn expect_in_both_panels(reader: TestClient, row: Str) {
  expect came_back(reader) == "{row}, FIX-2" and nothing_promised(reader) == row
}

fn top_figure(reader: TestClient) -> Text { texts_at(reader, "/", ".stats dd")[4] }

// ## Answering

test "a new promise empties both panels, except while it's dropped" {
  play(() => {
    team = live_through_march()
    Team { lee, ann, .. } = team
    expect_in_both_panels(ann, certificate_toll)
    alert = promise_alert(team)
    expect texts_at(ann, "/fixes/8", ".stats dd")[..3] == ["#5", "of 5 open", "0 min"]
    expect_empty_panels(ann)
    expect top_figure(ann) == "0" and status_of(ann, 2) == "Came back, answered"
    expect texts_at(ann, "/fixes/2", ".stats dd")
      == ["70 min", "in 2 incidents", "55 min", "in 1 incident"]

    lee.send(Server.fixes.drop(8, alert, "Too noisy"))
    expect_in_both_panels(ann, certificate_toll)
    lee.send(Server.fixes.revive(8, alert))
    expect_empty_panels(ann)
  })
}

test "each other comeback needs its own answer, and names the fixes that it came after" {
  play(() => {
    team = live_through_march()
    bo = team.bo
    bo.send(Server.fixes.finish(8, promise_alert(team), ""))
    expect came_back(bo) == ""

    _ = record_as(bo, outage("Recorded late", 10, [certificate], ago: back_to_march_10))
    expect came_back(bo) == "Expired certificate, 10 min in 1 incident, FIX-2"
    expect status_of(bo, 8) == "Done, holding"

    wait(24h)
    _ = record_as(bo, outage("Expired again", 20, [certificate]))
    expect came_back(bo) == "Expired certificate, 30 min in 2 incidents, FIX-8, FIX-2"
    expect top_figure(bo) == "2" and texts_at(bo, "/fixes/2", ".stats dd")[2] == "85 min"
  })
}

test "only a review lead accepts or takes back, and both reasons survive a restart" {
  play(() => {
    Team { lee, ann, bo } = live_through_march()
    expect accept_as(ann, certificate) fails e and e.kind is :forbidden
    tab = lee.open_tab("/")
    tab.click("Answer for Expired certificate")
    tab.click("Accept it, and do nothing more")
    for reason in ["  ", "é".repeat(501)] {
      tab.type("Why nothing more will be done", reason)
      tab.click("Save the answer")
      expect tab.is_visible("Give a reason, in up to 500 characters.")
    }

    tab.type("Why nothing more will be done", "That service closes in April")
    tab.click("Save the answer")
    expect_empty_panels(ann)

    _ = record_as(bo, outage("Recorded late", 10, [certificate], ago: back_to_march_10))
    expect_in_both_panels(ann, "Expired certificate, 10 min in 1 incident")
    taking_back = Server.answers.take_back(1, "It's staying open")
    expect ann.send(taking_back) fails e and e.kind is :forbidden
    lee.send(taking_back)
    expect_in_both_panels(ann, "Expired certificate, 65 min in 2 incidents")

    kill()
    start([])
    expect texts_at(ann, "/causes/{certificate}", "#answers :is(.decision, .taken-back, .status)")
      == [
        "Accepted: “That service closes in April”",
        "Lee took it back on Mar 26, 2027, 9:00 AM: “It's staying open”",
        "Taken back",
      ]
  })
}

test "an answer covers an incident up to its length, and through a withdrawal" {
  play(() => {
    Team { lee, bo, .. } = live_through_march()
    accept_as(lee, certificate)
    correct_as(bo, 7, it => Report { ..it, minutes: 50 })
    expect_empty_panels(bo)
    correct_as(bo, 7, it => Report { ..it, minutes: 300 })
    expect_in_both_panels(bo, "Expired certificate, 300 min in 1 incident")
    correct_as(bo, 7, it => Report { ..it, minutes: 55 })
    expect_empty_panels(bo)

    seen = Seen.of(bo.send(Server.incident_queries.review(7)).report)
    bo.send(Server.incidents.withdraw(7, seen, "A drill"))
    expect status_of(bo, 2) == "Done, holding"
    bo.send(Server.incidents.restore(7, seen))
    expect status_of(bo, 2) == "Came back, answered"
  })
}

test "each cause of an incident is answered separately, by an open fix of its own" {
  play(() => {
    ann = live_through_march().ann
    _ = record_as(ann, outage("Deployed an old certificate", 60, [deploy, certificate], ago: 24h))
    longer_row = "Expired certificate, 115 min in 2 incidents, FIX-2"
    expect came_back(ann) == "{longer_row}, Bad deploy, 60 min in 1 incident, FIX-7"

    (seen, canary) = (seen_by(ann, deploy), ann.send(Server.fix_queries.details(3)).fix)
    for (fix_id, message) in [
      (1, "FIX-1 is for another cause."),
      (6, "FIX-6 is no longer open."),
      (7, "FIX-7 is no longer open."),
    ] {
      expect ann.send(Server.answers.follow_up(deploy, seen, fix_id)) fails e
        and e.message == message
    }

    ann.send(Server.answers.follow_up(deploy, seen, 3))
    expect came_back(ann) == longer_row
    expect canary.since_promise.minutes == 195
      and ann.send(Server.fix_queries.details(3)).fix == canary
  })
}

test "a tie goes alphabetically, and a retired cause can only be accepted" {
  play(() => {
    team = live_through_march()
    Team { lee, ann, .. } = team
    _ = record_as(ann, outage("Bad config", 55, [deploy], ago: 24h))
    deploy_row = "Bad deploy, 55 min in 1 incident, FIX-7"
    expect came_back(ann) == "{deploy_row}, {certificate_row}"
    lee.send(Server.causes.set_retired(certificate, true))
    expect promise_alert(team) fails e and e.message.contains("has been retired")
    expect came_back(ann) == "{deploy_row}, {certificate_row}"
    accept_as(lee, certificate)
    expect came_back(ann) == deploy_row
  })
}

test "one standing answer is enough, and taking a follow-up back leaves its fix open" {
  play(() => {
    team = live_through_march()
    (lee, alert) = (team.lee, promise_alert(team))
    lee.send(Server.fixes.drop(8, alert, "Too noisy"))
    accept_as(lee, certificate)
    lee.send(Server.fixes.revive(8, alert))
    lee.send(Server.answers.take_back(2, "We'll fix it after all"))
    expect came_back(lee) == ""
    lee.send(Server.answers.take_back(1, "An alert isn't enough"))
    expect came_back(lee) == certificate_row
    expect status_of(lee, 8) == "Open" and nothing_promised(lee) == ""
  })
}

test "an acceptance stands after its author is demoted, and after they leave" {
  play(() => {
    (team, admin) = (live_through_march(), signed_in("admin"))
    (ann, lee_id) = (team.ann, id_of(admin, "lee"))
    accept_as(team.lee, certificate)
    for call in [
      Server.people.set_role(lee_id, :engineer),
      Server.people.set_disabled(lee_id, true),
    ] {
      admin.send(call)
      expect texts_at(
        ann,
        "/causes/{certificate}",
        "#answers :is(.decision, .byline span, .status)",
      ) == ["Accepted: “That service closes in April”", "Lee · Mar 26, 2027, 9:00 AM", "Stands"]
    }

    expect status_of(ann, 2) == "Came back, answered"
    expect texts_at(ann, "/", ".came-back p") == ["Every comeback has been answered."]
  })
}

// ## Long and empty lists

test "a long list of comebacks is folded until it's asked for" {
  play(() => {
    lead = signed_in("admin")
    disk = add_cause(lead, "Full disk")
    for attempt in 1..=6 {
      (id, work) = promise_as(lead, "Attempt {attempt}", disk)
      lead.send(Server.fixes.finish(id, Seen.of(work), ""))
    }

    wait(5m)
    _ = record_as(lead, outage("Full again", 10, [disk]))
    tab = lead.open_tab("/")
    expect tab.count(css(".defeated")) == 5 and tab.is_visible("No fixes are open.")
    tab.click("Show all 6 fixes")
    expect tab.texts(css(".defeated a")) == [6, 5, 4, 3, 2, 1].map(it => "Attempt {it}")
    expect tab.texts(css(".came-back .outage")) == ["10 min in 1 incident"]
  })
}

test "causes that tie go alphabetically, and a long list of them is folded too" {
  play(() => {
    lead = signed_in("admin")
    cause_ids = ["Zone down", "Échec", "bad deploy", " Power cut", "DNS", "Disk"].map(
      it => add_cause(lead, it)
    )
    for cause_id in cause_ids {
      (id, work) = promise_as(lead, "Mend it", cause_id)
      lead.send(Server.fixes.finish(id, Seen.of(work), ""))
    }

    wait(5m)
    _ = record_as(lead, outage("All down", 10, cause_ids))
    tab = lead.open_tab("/")
    expect tab.count(css(".came-back li")) == 5
    tab.click("Show all 6 causes")
    expect tab.texts(css(".came-back .title"))
      == ["bad deploy", "Disk", "DNS", "Échec", "Power cut", "Zone down"]
  })
}

test "an empty panel tells answered comebacks from none at all" {
  play(() => {
    lee = live_through_march().lee
    accept_as(lee, march.certificate)
    expect lee.open_tab("/").texts(css(".came-back p")) == ["Every comeback has been answered."]
    correct_as(lee, 7, it => Report { ..it, cause_ids: [march.dns] })
    expect lee.open_tab("/").texts(css(".came-back p"))
      == ["No finished fix has seen its cause again."]
  })
}
