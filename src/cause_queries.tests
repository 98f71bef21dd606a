import test_tabs { css }
import server/scenarios
import ./account { signed_in }
import ./causes { add_cause }
import ./incidents { outage, record_as }
import ./main { play }
import ./march { live_through_march }

with scenarios, test_tabs

test "the causes are listed by what they've cost, leaving out a withdrawn incident" {
  play(() => {
    tab = live_through_march().bo.open_tab("/causes")
    expect tab.texts(css("tbody td")).chunks(5).map(row => row.join(" | ")) == [
      "Full disk | Mar 15, 2027 | 2 | 4 | 360 min",
      "Bad deploy | Mar 21, 2027 | 1 | 2 | 135 min",
      "Expired certificate | Mar 21, 2027 | 0 | 3 | 95 min",
      "DNS | Mar 21, 2027 | 1 | 1 | 45 min",
    ]
    expect not tab.is_visible("Add a cause")
  })
}

test "a cause shows its own incidents and fixes" {
  play(() => {
    tab = live_through_march().bo.open_tab("/causes/{march.deploy}")
    expect tab.texts(css(".stats dd"))
      == ["135 min", "in 2 incidents", "1", "of 3 promised", "5 days", "since Mar 21, 2027"]
    expect tab.texts(css("#fixes .title"))
      == ["Lint the config", "Freeze deploys on Fridays", "Deploy to a canary first"]
    expect tab.texts(css(".reference")) == ["INC-8", "INC-4"] and tab.count(css(".bar")) == 2
    expect tab.texts(css("main > header button")) == ["Promise a fix"]
  })
}

// Checks what a cause shows under "Quiet for" after these outages. Each is given as how many
// hours ago it began, and how many it lasted.
fn expect_quiet(outages: Outages, figure: Str, note: Str? = none) {
  play(() => {
    lead = signed_in("admin")
    disk = add_cause(lead, "Full disk")
    for (hours_ago, hours) in outages {
      _ = record_as(lead, outage("Down", 60 * hours, [disk], ago: 1h * hours_ago))
    }

    shown = lead.open_tab("/causes/{disk}").texts(css(".stats dd"))
    expect shown[4] == figure
    if note is some(words) { expect shown[5] == words }
  })
}

test "a cause isn't quiet during its own outage" {
  expect_quiet([(240, 216)], "1 day", note: "since Feb 28, 2027")
  expect_quiet([(240, 300), (48, 1)], "0 days", note: "an outage is still going on")
}

type Hours = Int where 1 <= it <= 500
type Outages = List<(Hours, Hours)> where 1 <= it.size <= 4

test "a cause is quiet for just the latest whole days with no outage" (outages: Outages) {
  set_time_limit(5m)
  var days = 0
  while outages.all(((hours_ago, hours)) => hours_ago - hours >= 24 * (days + 1)) { days += 1 }

  expect_quiet(outages, days.with_noun("day", "days"))
}
