import test_tabs { css }
import server/scenarios
import ./main { play }
import ./march { live_through_march }

with scenarios, test_tabs

test "the causes are listed by what they've cost, leaving out a withdrawn incident" {
  play(() => {
    tab = live_through_march().bo.open_tab("/causes")
    expect tab.texts(css("tbody td")).chunks(5).map(row => row.join(" | ")) == [
      "Full disk | Mar 15, 2027 | 2 | 4 | 360 min",
      "Bad deploy | Mar 21, 2027 | 1 | 2 | 135 min",
      "Expired certificate | Mar 21, 2027 | 0 | 3 | 95 min",
      "DNS | Mar 21, 2027 | 1 | 1 | 45 min",
    ]
    expect not tab.is_visible("Add a cause")
  })
}

test "a cause shows its own incidents and fixes" {
  play(() => {
    tab = live_through_march().bo.open_tab("/causes/{march.deploy}")
    expect tab.texts(css(".stats dd"))
      == ["135 min", "in 2 incidents", "1", "of 3 promised", "5 days", "since Mar 21, 2027"]
    expect tab.texts(css("#fixes .title"))
      == ["Lint the config", "Freeze deploys on Fridays", "Deploy to a canary first"]
    expect tab.texts(css(".reference")) == ["INC-8", "INC-4"] and tab.count(css(".bar")) == 2
    expect tab.texts(css("main > header button")) == ["Promise a fix"]
  })
}
