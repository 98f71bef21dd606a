import test_tabs { css }
import server/scenarios { wait }
import ./main { play }
import ./march { live_through_march }

with scenarios, test_tabs

test "the log lists incidents by when they began, and finds them by cause or number" {
  play(() => {
    tab = live_through_march().bo.open_tab("/incidents")
    expect tab.texts(css(".reference")) == [8, 7, 5, 6, 4, 3, 2, 1, 9].map(id => "INC-{id}")
    expect tab.texts(css(".length")) == [45, 55, 30, 500, 90, 15, 25, 40, 200].map(it => "{it} min")
    expect tab.texts(css(".struck")) == ["500 min"]
    tab.type(css("input[type=search]"), "bad deploy")
    wait(1s)
    expect tab.texts(css(".reference")) == ["INC-8", "INC-4"]
    tab.type(css("input[type=search]"), "inc-7")
    wait(1s)
    expect tab.texts(css("tbody .title")) == ["Sign-in certificate expired"]
  })
}

test "a review tells earlier promises, finished fixes and its own promises apart" {
  play(() => {
    tab = live_through_march().bo.open_tab("/incidents/4")
    expect tab.texts(css("header hgroup p")) == ["INC-4 · began Mar 8, 2027, 7:00 AM · 90 min"]
    expect tab.texts(css("#outstanding .title"))
      == ["Alert at 80% full", "Deploy to a canary first"]
    expect tab.texts(css("#outstanding .score"))
      == ["120 min since promised", "135 min since promised"]
    expect tab.texts(css("#promised .title")) == ["Rotate logs hourly"]

    tab.visit("/incidents/3")
    expect tab.texts(css("#outstanding .title")) == ["Renew certificates automatically"]
    expect tab.count(css("#defeated")) == 0
    tab.visit("/incidents/7")
    expect tab.texts(css("#defeated .score")) == ["55 min since done"]
    expect tab.count(css("#outstanding")) == 0

    // The first was withdrawn, and the second began before any promise.
    for id in [6, 9] {
      tab.visit("/incidents/{id}")
      expect tab.texts(css(".sections h2")) == ["Promised in this review"]
    }

    tab.visit("/incidents/99")
    expect tab.is_visible("There's no such incident.")
  })
}
