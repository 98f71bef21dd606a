import calls { Seen }
import test_tabs { css }
import server/scenarios { wait }
import ./answers { accept_as, promise_alert }
import ./fixes
import ./incidents { correct_as, outage, record_as }
import ./main { play }
import ./march { Team, certificate, deploy, live_through_march }
import ./model { Report }
import ./screens { texts_at }

with scenarios, test_tabs

const follow_up = "Follow-up: FIX-8, Alert 14 days before expiry"
const closing = "Accepted: “That service closes in April”"
const rare = "Accepted: “It's rare”"

// Ann follows up INC-7 with a fix that's then dropped. A day later, Lee accepts INC-7 and INC-10
// for the certificate, and INC-10 for the bad deploy.
fn answer_three_times() -> Team {
  team = live_through_march()
  team.lee.send(Server.fixes.drop(8, promise_alert(team), "Too noisy"))
  wait(24h)
  _ = record_as(team.bo, outage("Down", 10, [deploy, certificate]))
  accept_as(team.lee, certificate)
  accept_as(team.lee, deploy, reason: "It's rare")
  team
}

test "a cause's page lists its answers, newest first, and whether each stands" {
  play(() => {
    tab = answer_three_times().bo.open_tab("/causes/{certificate}")
    expect tab.texts(css(".decision")) == [closing, follow_up]
    expect tab.texts(css("#answers .byline > span"))
      == ["Lee · Mar 27, 2027, 9:00 AM", "Ann · Mar 26, 2027, 9:00 AM"]
    expect tab.texts(css(".named > span"))
      == ["INC-7 (55 min)", "INC-10 (10 min)", "INC-7 (55 min)"]
    expect tab.texts(css("#answers .outcome > *"))
      == ["Stands", "Doesn't stand", "Its fix is dropped"]
  })
}

test "a review and a fix's page show just the answers that name them" {
  play(() => {
    bo = answer_three_times().bo
    bo.send(
      Server.incidents.withdraw(10, Seen.of(outage("Down", 10, [deploy, certificate])), "A drill")
    )
    expect texts_at(bo, "/incidents/7", ".decision") == [closing, follow_up]
    expect texts_at(bo, "/incidents/10", ".decision") == [rare, closing]
    expect texts_at(bo, "/fixes/8", ".decision") == [follow_up]
    expect texts_at(bo, "/incidents/3", ".decision") == []
      and texts_at(bo, "/fixes/2", ".decision") == []
    expect bo.open_tab("/incidents/10").texts(css("#answers .cause"))
      == ["Bad deploy", "Expired certificate"]
  })
}

test "an answer says when an incident has outgrown it" {
  play(() => {
    lee = live_through_march().lee
    accept_as(lee, certificate)
    correct_as(lee, 7, it => Report { ..it, minutes: 56 })
    expect lee.open_tab("/incidents/7").texts(css(".named"))
      == ["INC-7 (55 min, but now 56 min, so not covered)"]
  })
}

test "a long list of incidents in an answer is folded until it's asked for" {
  play(() => {
    lee = live_through_march().lee
    for _ in 0..20 { _ = record_as(lee, outage("Down", 10, [certificate])) }
    accept_as(lee, certificate)
    tab = lee.open_tab("/incidents/7")
    expect tab.count(css(".named a")) == 20
    tab.click("Show all 21")
    expect tab.count(css(".named a")) == 21
  })
}

test "a review lead takes an answer back, and it says who did, when and why" {
  play(() => {
    team = live_through_march()
    _ = promise_alert(team)
    wait(24h)
    tab = team.lee.open_tab("/causes/{certificate}")
    tab.click("Take back")
    tab.type("Why", "An alert isn't enough")
    tab.click("Take it back")
    expect tab.texts(css("#answers .outcome > *")) == ["Taken back"]
    expect tab.texts(css(".taken-back"))
      == ["Lee took it back on Mar 27, 2027, 9:00 AM: “An alert isn't enough”"]
    expect tab.texts(css("#unanswered p")) == ["55 min in 1 incident, with no answer"]
  })
}
