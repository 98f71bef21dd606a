import test_tabs { css }
import server/scenarios
import ./answers { accept_as, promise_alert }
import ./incidents { outage, record_as }
import ./main { play }
import ./march { live_through_march }

with scenarios, test_tabs

test "every fix is listed, newest first, with what became of it" {
  play(() => {
    tab = live_through_march().bo.open_tab("/fixes")
    expect tab.texts(css(".reference")) == [7, 6, 5, 4, 3, 2, 1].map(id => "FIX-{id}")
    expect tab.texts(css("tbody .status"))
      == ["Done, holding", "Dropped", "Open", "Open", "Open", "Came back", "Open"]
    expect tab.texts(css(".score")) == [0, 0, 0, 30, 135, 70, 120].map(it => "{it} min")
  })
}

test "an open fix shows its rank, and just the incidents that count" {
  play(() => {
    tab = live_through_march().bo.open_tab("/fixes/1")
    expect tab.texts(css("header hgroup p"))
      == ["FIX-1 · owned by Ann · promised Mar 1, 2027, 9:00 AM"]
    expect tab.texts(css(".stats dd"))
      == ["#2", "of 4 open", "120 min", "in 2 incidents", "25 days", "since Mar 1, 2027"]
    expect tab.texts(css(".reference")) == ["INC-5", "INC-4"]
    expect tab.texts(css(".history p")) == ["Lee recorded the promise"]

    // INC-1 and INC-9 came before the promise, which is 5 days along a line of 30.
    expect tab.count(css(".bar")) == 4 and tab.count(css(".bar.uncounted")) == 2
    expect tab.attribute(css(`.uncounted[href="/incidents/9"]`), "style")
      == "left: 0%; height: 100%;"
    expect tab.attribute(css(".timeline .promised"), "style") == "left: 16.7%;"
    tab.click("Orders database out of space")
    expect tab.address() == "/incidents/1"
  })
}

test "a finished fix shows whether it has held" {
  play(() => {
    tab = live_through_march().bo.open_tab("/fixes/2")
    expect tab.texts(css(".stats dt"))
      == ["Outage since the promise", "Came back since it was done"]
    expect tab.texts(css(".stats dd")) == ["70 min", "in 2 incidents", "55 min", "in 1 incident"]
    expect tab.attribute(css(".timeline .done"), "style") == "left: 12.1%;"  // 73 hours of 601
    tab.visit("/fixes/7")
    expect tab.texts(css(".stats dd"))
      == ["0 min", "in 0 incidents", "5 days", "since Mar 21, 2027"]
  })
}

test "a fix whose comebacks are answered says so, but keeps its minutes and is still defeated" {
  play(() => {
    team = live_through_march()
    _ = promise_alert(team)
    tab = team.bo.open_tab("/fixes/2")
    expect tab.texts(css("header .status")) == ["Came back, answered"]
    expect tab.texts(css(".stats dd")) == ["70 min", "in 2 incidents", "55 min", "in 1 incident"]
    expect tab.texts(css("main > header button")) == ["Promise another fix"]
    tab.visit("/incidents/7")
    expect tab.texts(css("#defeated .outcome > *")) == ["Came back, answered", "55 min since done"]
  })
}

test "the list's filter tells answered comebacks from the others, even after a reload" {
  (status, listed) = each(("Came back, answered", "FIX-2"), ("Came back", "FIX-7"))
  play(() => {
    lee = live_through_march().lee
    accept_as(lee, march.certificate)
    _ = record_as(lee, outage("Down", 5, [march.deploy]))
    tab = lee.open_tab("/fixes")
    tab.click("Filter by Status")
    tab.click(status)
    expect tab.texts(css(".reference")) == [listed]
    tab.reload()
    expect tab.texts(css(".reference")) == [listed]
  })
}
