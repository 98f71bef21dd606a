// Scenes run the real main on a simulated network, disk and clock. These are about what goes on
// between people, and between runs of the server.
import calls { Edit, Seen }
import tasks
import test_tabs { css }
import server/scenarios { kill, start }
import ./account { joined, signed_in }
import ./answers { accept_as, seen_by }
import ./board
import ./cause_queries
import ./causes { add_cause }
import ./fix_queries
import ./fixes { promise_as, work_for }
import ./incidents { correct_as, outage, record_as }
import ./march { Team, certificate, live_through_march }
import ./model { CauseWording, Report }
import ./incident_queries

// Starts the server and runs a scene.
pub fn play(scene: fn()) {
  settings: [Str] = [
    "ADMIN_EMAIL=admin@example.com",
    "ADMIN_PASSWORD=a-password",
    "SMTP={scenarios.mail_relay_address("smtp")}",
    "MAIL_FROM=app@example.com",
    "SITE_URL=https://app.example",
  ]

  scenarios.run(main, settings: settings, scene)
}

test "when a fix is finished and handed over at once, just one of those happens" with scenarios {
  play(() => {
    (lead, ann, bo) = (signed_in("admin"), joined("ann"), joined("bo"))
    (id, anns) = promise_as(ann, "Alert", add_cause(lead, "Full disk"))
    handing_over = Server.fixes.revise(id, Edit.of(anns, work_for(bo, "Alert")))
    simulate(only: [], () => {
      replies = tasks.map_index(2, turn => match turn {
        0 => ann.post_call(Server.fixes.finish(id, Seen.of(anns), ""))
        else => lead.post_call(handing_over)
      })

      fix = bo.send(Server.fix_queries.details(id)).fix
      outcome = (replies[0].status(), replies[1].status(), fix.standing, fix.owner_name[..])
      expect outcome is (200, 403, :holding, "ann") | (403, 200, :open, "bo")
    })
  })
}

test "when a cause is retired as a fix is promised for it, just one of those happens"
    with scenarios {
  play(() => {
    (lead, ann) = (signed_in("admin"), joined("ann"))
    (tape, work) = (add_cause(lead, "Tape drive"), work_for(ann, "Replace it"))
    simulate(only: [], () => {
      replies = tasks.map_index(2, turn => match turn {
        0 => ann.post_call(Server.fixes.promise(none, tape, work))
        else => lead.post_call(Server.causes.set_retired(tape, true))
      })

      totals = ann.send(Server.cause_queries.details(tape)).totals
      outcome =
        (replies[0].status(), replies[1].status(), totals.open_fixes, totals.cause.is_retired)
      expect outcome is (200, 400, 1, false) | (400, 200, 0, true)
    })
  })
}

test "when one name is taken and given out at once, just one person gets it" with scenarios {
  play(() => {
    (lead, ann) = (signed_in("admin"), joined("ann"))
    simulate(only: [], () => {
      replies = tasks.map_index(2, turn => match turn {
        0 => ann.post_call(Server.account.rename(Edit.of("ann", "Sam")))
        else => lead.post_call(Server.people.invite("Sam", "sam@example.com", :engineer))
      })

      expect (replies[0].status(), replies[1].status()) is (200, 400) | (400, 200)
      expect lead.send(Server.people.list()).count(it => it.name == "Sam") == 1
    })
  })
}

test "when several people answer at once, just one answer is saved, and no stray promise"
    with scenarios {
  play(() => {
    Team { lee, ann, bo } = live_through_march()
    (seen, work) = (seen_by(ann, certificate), work_for(bo, "Alert"))
    review = each(none, some(7))
    simulate(only: [], () => {
      replies = tasks.map_index(3, turn => match turn {
        0 => lee.post_call(Server.answers.accept(certificate, seen, "Rare"))
        1 => ann.post_call(Server.answers.promise(review, certificate, seen, work))
        else => bo.post_call(Server.answers.promise(review, certificate, seen, work))
      })

      details = ann.send(Server.cause_queries.details(certificate))
      expect replies.map(it => it.status()).sorted() == [200, 400, 400]
        and details.answers.size == 1
      expect (replies[0].status(), details.totals.open_fixes) is (200, 0) | (400, 1)
    })
  })
}

test "an outage that grows as it's accepted is left unanswered, whichever comes first"
    with scenarios {
  play(() => {
    Team { lee, bo, .. } = live_through_march()
    (seen, report) = (seen_by(lee, certificate), bo.send(Server.incident_queries.review(7)).report)
    simulate(only: [], () => {
      replies = tasks.map_index(2, turn => match turn {
        0 => lee.post_call(Server.answers.accept(certificate, seen, "Rare"))
        else => bo.post_call(Server.incidents.correct(7, Edit.of(report, Report {
          ..report,
          minutes: 300,
        })))
      })

      details = bo.send(Server.cause_queries.details(certificate))
      expect (replies[0].status(), details.answers.size) is (200, 1) | (400, 0)
      expect details.unanswered.minutes == 300
    })
  })
}

test "an answer and its promise are saved together and once, even through a crash" with scenarios {
  set_time_limit(5m)
  play(() => {
    (ann, review) = (live_through_march().ann, each(none, some(7)))
    answering =
      Server.answers.promise(review, certificate, seen_by(ann, certificate), work_for(ann, "Alert"))
    same_call = ann.with_header("idempotency-key", "first")
    _ = simulate(() => same_call.post_call(answering))
    details = ann.send(Server.cause_queries.details(certificate))
    expect details.answers.size == details.totals.open_fixes
    expect same_call.send(answering) == 8
    expect ann.send(Server.cause_queries.details(certificate)).answers.size == 1
  })
}

test "incidents that are recorded at once each get a number, and each count" with scenarios {
  play(() => {
    team = [signed_in("admin"), joined("ann"), joined("bo")]
    disk = add_cause(team[0], "Full disk")
    _ = promise_as(team[0], "Alert", disk)
    scenarios.wait(5m)
    simulate(only: [], () => {
      ids = tasks.map_index(3, turn => record_as(team[turn], outage("Down", 10.pow(turn), [disk])))
      expect ids.sorted() == [1, 2, 3]
      expect team[0].send(Server.board.current()).ranked[0].since_promise.minutes == 111
    })
  })
}

test "an incident counts once, even if the server crashes or its disk fails" with scenarios {
  play(() => {
    lead = signed_in("admin")
    disk = add_cause(lead, "Full disk")
    _ = promise_as(lead, "Alert", disk)
    scenarios.wait(5m)
    (same_call, report) = (lead.with_header("idempotency-key", "first"), outage("Down", 40, [disk]))

    // A server whose clock is set back can't know it, and rightly takes this outage for a future
    // one.
    _ = simulate(except: [:clock_jump], () => same_call.post_call(Server.incidents.record(report)))
    expect record_as(same_call, report) == 1
    expect lead.send(Server.board.current()).ranked[0].since_promise.minutes == 40
  })
}

test "the log is the same after a restart, and its numbers go on from there" with scenarios {
  play(() => {
    ann = live_through_march().ann
    (shown, details) = (ann.send(Server.board.current()), ann.send(Server.fix_queries.details(2)))
    kill()
    start([])
    expect ann.send(Server.board.current()) == shown
    expect ann.send(Server.fix_queries.details(2)) == details
    expect promise_as(ann, "Buy disks", march.disk).0 == 8
  })
}

test "clicking and typing at random never breaks the page" with scenarios, test_tabs {
  set_time_limit(5m)
  play(() => {
    address = each("/", "/incidents/4", "/incidents/7", "/incidents/new", "/fixes/1", "/causes/3")
    live_through_march().lee.open_tab(address).run_random_steps(40)
  })
}

test "a click beside a dialog doesn't lose what was typed in it" with scenarios, test_tabs {
  set_time_limit(5m)
  (address, button, field) = each(
    ("/fixes/8", "Mark done", "What changed (optional)"),
    ("/fixes/8", "Reword or hand over", "What will be done"),
    ("/fixes/8", "Drop", "Why"),
    ("/incidents/4", "Promise a fix", "What will be done"),
    ("/", "Answer for Expired certificate", "What will be done"),
    ("/causes", "Add a cause", "When to pick it (optional)"),
    ("/causes/1", "Reword", "When to pick it (optional)"),
  )
  play(() => {
    lee = live_through_march().lee
    _ = promise_as(lee, "Buy disks", march.disk)
    tab = lee.open_tab(address)
    tab.click(button)
    tab.type(field, "Some careful words")
    tab.point_at(css("dialog"), -20.0, -20.0)
    tab.pointer_down()
    tab.pointer_up()
    expect tab.count(css("dialog")) == 1 and tab.value(field) == "Some careful words"
    tab.press("escape")
    expect tab.count(css("dialog")) == 0
  })
}

test "the longest words that are accepted don't make a screen wider than a phone"
    with scenarios, test_tabs {
  set_time_limit(5m)
  play(() => {
    lead = signed_in("admin")
    _ = lead.send(Server.account.rename(Edit.of("Admin", "W".repeat(100))))
    wording = CauseWording { name: "W".repeat(60), guidance: "W".repeat(300) }
    cause_id = lead.send(Server.causes.add(wording))
    report = Report { ..outage("W".repeat(140), 5, [cause_id]), story: "W".repeat(10_000) }
    work = work_for(lead, "W".repeat(140))
    _ = lead.send(Server.fixes.promise(record_as(lead, report), cause_id, work))
    (finished, _) = promise_as(lead, work.title, cause_id)
    lead.send(Server.fixes.finish(finished, Seen.of(work), ""))
    scenarios.wait(5m)
    _ = record_as(lead, outage(report.title, 525_600, [cause_id]))
    accept_as(lead, cause_id, reason: "W".repeat(500))
    lead.send(Server.answers.take_back(1, "W".repeat(500)))
    correct_as(lead, 2, it => Report { ..it, minutes: 525_599 })
    lead.send(Server.answers.follow_up(cause_id, seen_by(lead, cause_id), 1))
    correct_as(lead, 2, it => Report { ..it, minutes: 525_600 })

    tab = lead.open_tab("/account")
    tab.resize(390, 800)
    var too_wide = List<Text>()
    for address in [
      "/", "/incidents", "/incidents/1", "/incidents/1/correct", "/fixes", "/fixes/1", "/causes",
      "/causes/1", "/people", "/incidents/2", "/fixes/2",
    ] {
      tab.visit(address)
      if tab.overflows_horizontally(css("html")) { too_wide.push(address) }
    }

    expect too_wide == []
    tab.visit("/")
    tab.click("Answer for {wording.name}")
    for choice in ["open_fix", "new_fix", "accept"] {
      tab.click(css("[value={choice}]"))
      expect not tab.overflows_horizontally(css("dialog"))
    }

    tab.visit("/incidents/2")
    tab.click("Promise a fix")
    expect tab.is_checked("This is the follow-up") and not tab.overflows_horizontally(css("dialog"))
  })
}
