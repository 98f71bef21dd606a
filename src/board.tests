import server/scenarios
import ./main { play }
import ./march { live_through_march }

with scenarios

test "the board ranks the open fixes, and singles out the one whose cause came back" {
  play(() => {
    shown = live_through_march().ann.send(Server.board.current())
    expect shown.ranked.map(it => (it.id, it.since_promise.minutes))
      == [(3, 135), (1, 120), (4, 30), (5, 0)]
    expect shown.came_back.map(it => (it.id, it.comeback?.minutes)) == [(2, some(55))]
    expect shown.unanswered.map(it => (it.cause.id, it.toll.minutes)) == [(march.certificate, 55)]
    expect shown.repeats.map(it => it.id) == [4, 5, 8]
    expect shown.finished_count == 2
  })
}
