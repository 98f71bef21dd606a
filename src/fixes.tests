import test_tabs { css }
import server/scenarios { TestClient, becomes_true, wait }
import ./account { joined, signed_in }
import ./causes { add_cause }
import ./fix_queries
import ./incidents { correct_as, outage, record_as }
import ./main { play }
import ./march { live_through_march }
import ./model { Report }
import ./people { id_of, invited }
import ./screens { fill_in_work, messages, status_of, texts_at, work_form }

with scenarios

pub fn work_for(owner: TestClient, title: Str) -> Work {
  Work { title, owner_id: owner.send(Server.account.me()).id }
}

// Has someone promise a fix that they'll own themselves.
pub fn promise_as(owner: TestClient, title: Str, cause_id: CauseId) -> (FixId, Work) {
  work = work_for(owner, title)
  (owner.send(Server.fixes.promise(none, cause_id, work)), work)
}

test "only its owner marks a fix done, and only once" {
  play(() => {
    (admin, (lead, _), ann, bo) =
      (signed_in("admin"), invited("lee", :lead), joined("ann"), joined("bo"))
    work = work_for(ann, "Add an alert")
    id = bo.send(Server.fixes.promise(none, add_cause(lead, "Full disk"), work))
    finishing = Server.fixes.finish(id, Seen.of(work), "")
    for other in [bo, lead, admin] {
      expect other.send(finishing) fails e and e.message == "Only a fix's owner can mark it done."
    }

    ann.send(finishing)
    expect ann.send(finishing) fails e and e.message.contains("already done")
  })
}

test "a fix is only given to someone who can sign in" {
  play(() => {
    (admin, (_, leaver_id)) = (signed_in("admin"), invited("leaver"))
    disk = add_cause(admin, "Full disk")
    admin.send(Server.people.set_disabled(leaver_id, true))
    admin.send(Server.people.invite("Newcomer", "new@example.com", :engineer))
    newcomer_id = admin.send(Server.people.list())[2].id
    for owner_id in [leaver_id, newcomer_id, "nobody"] {
      expect admin.send(Server.fixes.promise(none, disk, Work { title: "Alert", owner_id })) fails e
        and e.message == "That person can't sign in. Pick another owner."
    }
  })
}

test "a fix from a review is for one of that incident's causes" {
  play(() => {
    lead = signed_in("admin")
    (disk, dns, work) =
      (add_cause(lead, "Full disk"), add_cause(lead, "DNS"), work_for(lead, "Alert"))
    report = outage("Down", 5, [disk])
    id = record_as(lead, report)
    expect lead.send(Server.fixes.promise(id, disk, work)) == 1
    expect lead.send(Server.fixes.promise(id, dns, work)) fails e
      and e.message == "That isn't one of this incident's causes."
    expect lead.send(Server.fixes.promise(99, disk, work)) fails e and e.kind is :not_found
    expect lead.send(Server.fixes.promise(none, 99, work)) fails e
      and e.message == "That cause isn't on the list."

    lead.send(Server.incidents.withdraw(id, Seen.of(report), "A duplicate"))
    expect lead.send(Server.fixes.promise(id, disk, work)) fails e
      and e.message == "This incident has been withdrawn."
  })
}

test "a fix that's handed over can only be finished by its new owner" {
  play(() => {
    (lead, ann, bo) = (signed_in("admin"), joined("ann"), joined("bo"))
    disk = add_cause(lead, "Full disk")
    for giver in [copy ann, lead] {
      ((id, anns), bos) = (promise_as(ann, "Alert", disk), work_for(bo, "Alert"))
      handing_over = Server.fixes.revise(id, Edit.of(anns, bos))
      expect bo.send(handing_over) fails e
        and e.message == "Only a fix's owner or a review lead can change it."
      expect giver.send(Server.fixes.revise(id, Edit.of(anns, Work {
        ..anns,
        owner_id: "nobody",
      }))) fails e and e.message.contains("can't sign in")

      expect giver.send(handing_over) == bos
      expect ann.send(Server.fixes.finish(id, Seen.of(anns), "")) fails e and e.kind is :forbidden
      bo.send(Server.fixes.finish(id, Seen.of(bos), ""))
    }
  })
}

test "a fix that has been reworded isn't finished or dropped unread" {
  play(() => {
    (lead, ann) = (signed_in("admin"), joined("ann"))
    (id, work) = promise_as(ann, "Alert", add_cause(lead, "Full disk"))
    _ = lead.send(Server.fixes.revise(id, Edit.of(work, Work { ..work, title: "Alert and prune" })))
    expect ann.send(Server.fixes.finish(id, Seen.of(work), "")) fails e
      and e.code == "changed_elsewhere"
    expect lead.send(Server.fixes.drop(id, Seen.of(work), "No")) fails e
      and e.code == "changed_elsewhere"
  })
}

test "only a review lead drops a fix or brings it back, and a dropped one can't be finished" {
  play(() => {
    (lead, ann) = (signed_in("admin"), joined("ann"))
    (id, work) = promise_as(ann, "Alert", add_cause(lead, "Full disk"))
    seen = Seen.of(work)
    (dropping, reviving) =
      (Server.fixes.drop(id, seen, "Too costly"), Server.fixes.revive(id, seen))
    expect ann.send(dropping) fails e and e.message == "Only a review lead can drop a fix."
    lead.send(dropping)
    expect ann.send(Server.fixes.finish(id, seen, "")) fails e
      and e.message == "This fix has been dropped."
    expect ann.send(reviving) fails e and e.message == "Only a review lead can bring a fix back."
    lead.send(reviving)

    ann.send(Server.fixes.finish(id, seen, ""))
    for call in [dropping, reviving] {
      expect lead.send(call) fails e and e.message.contains("already done")
    }
  })
}

// ## Through the page

test "a fix is promised from a review, and only once if the reply is lost" with test_tabs {
  play(() => {
    tab = live_through_march().bo.open_tab("/incidents/8")
    fill_in_work(tab, "Promise a fix", "Review resolver changes", cause: "Bad deploy", owner: "Lee")
    expect tab.texts(css("[name=cause_id] option")) == ["Choose a cause", "DNS", "Bad deploy"]
    tab.set_network(each(:ok, :lost_reply(1)))
    tab.click("Promise it")
    wait(45s)
    expect tab.texts(css("#promised .title")) == ["Review resolver changes"]
    expect tab.texts(css("#promised .byline > *")) == ["Bad deploy", "Lee · promised Mar 26, 2027"]
    expect tab.texts(css("#promised .score")) == ["0 min since promised"]
  })
}

test "a review that's withdrawn offers no promise" with test_tabs {
  play(() => {
    expect not live_through_march().ann.open_tab("/incidents/6").is_visible("Promise a fix")
  })
}

test "each person is offered just what they may do to a fix" with test_tabs {
  play(() => {
    (team, buttons) = (live_through_march(), "main > header button")
    expect texts_at(team.ann, "/fixes/1", buttons) == ["Reword or hand over", "Mark done"]
    expect texts_at(team.lee, "/fixes/1", buttons) == ["Drop", "Reword or hand over"]
    expect texts_at(team.bo, "/fixes/1", buttons) == []
    expect texts_at(team.lee, "/fixes/2", buttons) == ["Promise another fix"]
    expect texts_at(team.lee, "/fixes/6", buttons) == ["Bring it back"]
    expect texts_at(team.ann, "/fixes/6", buttons) == []
      and texts_at(team.ann, "/fixes/7", buttons) == []
  })
}

test "an owner finishes a fix, and it's singled out when its cause comes back" with test_tabs {
  play(() => {
    team = live_through_march()
    tab = team.ann.open_tab("/fixes/1")
    tab.click("Mark done")
    tab.type("What changed (optional)", "It pages the on-call.")
    tab.click("It's done")
    expect tab.texts(css(".status")) == ["Done, holding"]
      and tab.is_visible("“It pages the on-call.”")
    tab.click("Ranking")
    expect tab.texts(css(".toll strong")) == ["135 min", "30 min", "0 min"]

    wait(5m)
    _ = record_as(team.bo, outage("Full again", 60, [march.disk]))
    expect becomes_true(15s, () => {
      tab.texts(css(".came-back .defeated a"))
        == ["Alert at 80% full", "Renew certificates automatically"]
    })
  })
}

test "a fix keeps its date and score through a handover, a drop and a return" with test_tabs {
  play(() => {
    tab = live_through_march().lee.open_tab("/fixes/1")
    figures = tab.texts(css(".stats dd"))
    fill_in_work(tab, "Reword or hand over", "Alert at 70% full")
    tab.click("Save")
    tab.click("Drop")
    tab.type("Why", "We're moving to the cloud.")
    tab.click("Drop it")
    expect tab.texts(css(".status")) == ["Dropped"]
    tab.click("Bring it back")
    expect tab.texts(css(".stats dd")) == figures
    expect tab.texts(css(".history p")) == [
      "Lee recorded the promise",
      "Lee changed it",
      "It was called “Alert at 80% full”",
      "Owner: Ann → Bo",
      "Lee dropped it",
      "“We're moving to the cloud.”",
      "Lee brought it back",
    ]
  })
}

test "a fix whose owner has left can be reworded and stay theirs, but they get no new one"
    with test_tabs {
  play(() => {
    lee = live_through_march().lee
    lee.send(Server.people.set_disabled(id_of(lee, "bo"), true))
    tab = lee.open_tab("/fixes/3")
    tab.click("Reword or hand over")
    expect tab.texts(css("dialog option")) == ["Bo", "Admin", "Ann", "Lee"]
    tab.type("What will be done", "Deploy to two canaries first")
    tab.click("Save")
    expect tab.texts(css(".history p"))
      == ["Bo recorded the promise", "Lee changed it", "It was called “Deploy to a canary first”"]
    expect texts_at(lee, "/", ".ranking li:first-child :is(.title, .byline > span, .toll strong)")
      == ["Deploy to two canaries first", "Bo Has left · promised Mar 1, 2027", "135 min"]

    tab.visit("/fixes")
    tab.click("Promise a fix")
    expect tab.texts(css("[name=owner_id] option")) == ["Choose an owner", "Admin", "Ann", "Lee"]
  })
}

test "the note on a finished fix may be blank, but the reason for dropping one may not"
    with test_tabs {
  play(() => {
    team = live_through_march()
    anns = team.ann.open_tab("/fixes/1")
    anns.click("Mark done")
    anns.type("What changed (optional)", "é".repeat(501))
    anns.click("It's done")
    expect messages(anns) == ["Keep this to 500 characters."]
    anns.type("What changed (optional)", "  ")
    anns.click("It's done")
    expect status_of(team.ann, 1) == "Done, holding"
    expect anns.texts(css(".history p")) == ["Lee recorded the promise", "Ann marked it done"]

    lees = team.lee.open_tab("/fixes/3")
    lees.click("Drop")
    lees.type("Why", "  ")
    lees.click("Drop it")
    expect messages(lees) == ["Give a reason, in up to 500 characters."]
    expect status_of(team.lee, 3) == "Open"
  })
}

test "an owner whose fix is handed over while they finish it is told so" with test_tabs {
  play(() => {
    (lead, ann, bo) = (signed_in("admin"), joined("ann"), joined("bo"))
    (id, work) = promise_as(ann, "Alert", add_cause(lead, "Full disk"))
    tab = ann.open_tab("/fixes/{id}")
    tab.click("Mark done")
    tab.set_network(:late_request(2s))
    tab.click("It's done")
    _ = lead.send(Server.fixes.revise(id, Edit.of(work, work_for(bo, "Alert"))))
    expect becomes_true(10s, () => tab.is_visible("Only a fix's owner can mark it done."))
    expect tab.texts(css(".status")) == ["Open"]
  })
}

test "a promise doesn't go to another cause when its review is corrected meanwhile" with test_tabs {
  play(() => {
    lead = signed_in("admin")
    (disk, dns) = (add_cause(lead, "Full disk"), add_cause(lead, "DNS"))
    (first, second) = (outage("Down", 5, [disk]), outage("Down", 5, [dns]))
    tab = lead.open_tab("/incidents/{record_as(lead, first)}")
    fill_in_work(tab, "Promise a fix", "Buy disks", owner: "Admin")
    _ = lead.send(Server.incidents.correct(1, Edit.of(first, second)))
    wait(15s)
    tab.click("Promise it")
    expect lead.send(Server.fix_queries.all()).map(it => it.cause.name) == []
    expect tab.value("What will be done") == "Buy disks"
  })
}

test "the form for another fix closes if the first no longer came back, and its words are quoted"
    with test_tabs {
  play(() => {
    bo = live_through_march().bo
    tab = work_form(bo, "/fixes/2", "Promise another fix", "Renew earlier")
    correct_as(bo, 7, it => Report { ..it, cause_ids: [march.dns] })
    wait(15s)
    expect tab.count(css("dialog")) == 0 and tab.has_text(css("#notices"), "“Renew earlier”")
    correct_as(bo, 7, it => Report { ..it, cause_ids: [march.certificate] })
    wait(15s)
    expect tab.count(css("dialog")) == 0 and tab.is_visible("Promise another fix")
  })
}

const lists_of_causes: List<List<CauseId>> = [[1], [2], [1, 2], [2, 1], [2, 3]]

test "however the choices change, a promise is for the cause that it had, or else it waits"
    with test_tabs {
  set_time_limit(2m)
  (at_first, later) = (lists_of_causes[each(0, 2, 3)], lists_of_causes[each(0..5)])
  play(() => {
    lead = signed_in("admin")
    for id in 1..=3 { _ = add_cause(lead, "Cause {id}") }
    (first, second) = (outage("Down", 5, at_first), outage("Down", 6, later))
    tab = lead.open_tab("/incidents/{record_as(lead, first)}")
    fill_in_work(tab, "Promise a fix", "Mend it", owner: "Admin")
    if at_first.size > 1 { tab.type("The cause it fixes", "Cause 1") }
    _ = lead.send(Server.incidents.correct(1, Edit.of(first, second)))
    wait(15s)
    tab.click("Promise it")
    expect lead.send(Server.fix_queries.all()).map(it => it.cause.id) == later.filter(id => id == 1)
    if later.has(1) { return }

    tab.type("The cause it fixes", "Cause 2")
    tab.click("Promise it")
    expect lead.send(Server.fix_queries.all()).map(it => it.cause.id) == [2]
  })
}
