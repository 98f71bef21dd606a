// The names of people and causes. The rules on them are broken on purpose in state.tests.
import calls { Edit }
import test_tabs { css }
import server/scenarios
import ./account { joined, signed_in }
import ./causes { add_cause }
import ./main { play }
import ./march { Team, live_through_march }
import ./model { CauseWording }
import ./people { id_of, invited, names_listed }
import ./screens { texts_at }

with scenarios

// ## People

test "someone changes their name, but not to a teammate's" with test_tabs {
  play(() => {
    (_, tab) = (joined("ann"), signed_in("admin").open_tab("/account"))
    tab.type("Your name", "ANN")
    tab.click("Change name")
    expect tab.is_visible("Someone else goes by that name.")
    tab.type("Your name", "Priya")
    tab.click("Change name")
    expect tab.is_visible("Account of Priya")
  })
}

test "nobody is invited under a name that someone else has, even if they've left or not yet joined" {
  play(() => {
    (admin, _, (_, leaver_id)) = (signed_in("admin"), invited("Ann"), invited("Bo"))
    admin.send(Server.people.set_disabled(leaver_id, true))
    admin.send(Server.people.invite("Zoë", "zoe@example.com", :engineer))
    for name in ["Ann", " aNN ", "Bo", "ZOË", "Zoe\u{308}"] {
      expect admin.send(Server.people.invite(name, "other@example.com", :engineer)) fails e
        and e.message == "Someone else goes by that name."
    }

    expect names_listed(admin) == ["Admin", "Ann", "Bo", "Zoë"]
  })
}

test "an invitation can be sent again under its name, and withdrawing it frees that name"
    with test_tabs {
  play(() => {
    admin = signed_in("admin")
    for name in ["ann", "Ann"] {
      admin.send(Server.people.invite(name, "typo@example.com", :engineer))
    }

    office = admin.open_tab("/people")
    office.type("Their name", "Ann")
    office.type("Their email", "ann@example.com")
    office.click("Invite")
    expect office.is_visible("Someone else goes by that name.")

    admin.send(Server.people.withdraw(id_of(admin, "typo")))
    office.click("Invite")
    expect office.is_visible("ann@example.com") and names_listed(admin) == ["Admin", "Ann"]
  })
}

test "each admin that the settings add gets a name of their own" {
  play(() => {
    for login in ["second", "third"] {
      scenarios.kill()
      scenarios.start(["ADMIN_EMAIL={login}@example.com"])
    }

    expect names_listed(signed_in("third")) == ["Admin", "Admin 2", "Admin 3"]
  })
}

test "nobody takes a teammate's name by doubling a space" {
  play(() => {
    (admin, (bo, _)) = (signed_in("admin"), invited("Bo"))
    admin.send(Server.people.invite("Ann Lee", "ann@example.com", :engineer))
    expect bo.send(Server.account.rename(Edit.of("Bo", "Ann  Lee"))) fails e
      and e.message == "Someone else goes by that name."
  })
}

test "a name that's given up can be taken at once, and the log shows the new names" with test_tabs {
  play(() => {
    Team { lee, ann, bo } = live_through_march()
    expect bo.send(Server.account.rename(Edit.of("Bo", "Bob"))) == "Bob"
    expect ann.send(Server.account.rename(Edit.of("Ann", "Bo"))) == "Bo"
    expect texts_at(lee, "/", ".ranking .byline > span > span") == ["Bob", "Bo", "Bob", "Bo"]
    expect texts_at(lee, "/incidents/5", ".history p") == ["Bo recorded it"]
    expect texts_at(lee, "/incidents/7", ".history p") == ["Bob recorded it"]
  })
}

// ## Causes

test "no two causes have the same name" {
  play(() => {
    lead = signed_in("admin")
    _ = add_cause(lead, "Full disk")
    expect add_cause(lead, " FULL DISK ") fails e
      and e.message == "There's already a cause with that name."

    (id, dns) = (add_cause(lead, "dns"), CauseWording { name: "dns" })
    expect lead.send(Server.causes.reword(id, Edit.of(dns, CauseWording {
      name: "full disk",
    }))) fails e and e.message == "There's already a cause with that name."

    expect lead.send(Server.causes.reword(id, Edit.of(dns, CauseWording { name: "DNS" }))).name
      == "DNS"
  })
}

test "a list of choices ignores case, but puts an accented letter after z" with test_tabs {
  play(() => {
    lee = live_through_march().lee
    for name in ["Échec", "zone down"] { _ = add_cause(lee, name) }
    for (login, name) in [("emile", "Émile"), ("zed", "zed")] {
      _ = joined(login).send(Server.account.rename(Edit.of(login, name)))
    }

    tab = lee.open_tab("/fixes")
    tab.click("Promise a fix")
    expect tab.texts(css("[name=cause_id] option"))[1..]
      == ["Bad deploy", "DNS", "Expired certificate", "Full disk", "zone down", "Échec"]
    expect tab.texts(css("[name=owner_id] option"))[1..]
      == ["Admin", "Ann", "Bo", "Lee", "zed", "Émile"]
  })
}

// ## Names that look alike
// The rules use the same key as the code, so only these tests say what that key should be.

const redirected = "A name can't have hidden characters that change the direction of text."

table Gap  | text: Str {
  space    | " "
  tab      | "\t"
  line     | "\n"
  no_break | "\u{a0}"
  thin     | "\u{2009}"
  braille  | "\u{2800}"
}

table Unseen    | text: Str {
  zero_width    | "\u{200b}"
  soft_hyphen   | "\u{ad}"
  left_to_right | "\u{200e}"
  variation     | "\u{fe0f}"
  byte_order    | "\u{feff}"
  null          | "\u{0}"
}

type Place = Int where 0 <= it <= 6
type Disguise = gap(Gap) | unseen(Unseen, Place)
type Disguises = List<Disguise> where it.size <= 20

// Returns a text that reads "Zoë Lee".
fn disguised(gap: Gap, disguises: [Disguise]) -> Text {
  var parts: List<Text> = ["", "Zo", "e", "\u{308}", Text(gap.text), "L", "ee"]
  for disguise in disguises {
    match disguise {
      :gap(more) => parts[4].add(more.text)
      :unseen(mark, place) => parts[place].add(mark.text)
    }
  }

  parts.join("")
}

// With "Zoë Lee" taken, this tries `name` in each way that a person or a cause can get one.
fn expect_each_way(name: Text, status: Int) {
  play(() => {
    lead = signed_in("admin")
    lead.send(Server.people.invite("Zoë Lee", "zoe@example.com", :engineer))
    (_, dns) = (add_cause(lead, "Zoë Lee"), add_cause(lead, "DNS"))
    (was, now) = (CauseWording { name: "DNS" }, CauseWording { name })
    (for_person, for_cause) = if each(true, false) {
      inviting = Server.people.invite(name, "other@example.com", :engineer)
      (lead.post_call(inviting), lead.post_call(Server.causes.add(now)))
    } else {
      renaming = Server.account.rename(Edit.of("Admin", name))
      (lead.post_call(renaming), lead.post_call(Server.causes.reword(dns, Edit.of(was, now))))
    }

    expect (for_person.status(), for_cause.status()) == (status, status)
  })
}

test "a name that reads like a taken one is refused" (gap: Gap, disguises: Disguises) {
  set_time_limit(5m)
  expect_each_way(disguised(gap, disguises), 400)
}

test "each kind of gap is a space, between words or around them" {
  gap = Gap.all[each(0..Gap.all.size)].text
  expect_each_way(each("Zoë{gap}Lee", "{gap}Zoë Lee{gap}"), 400)
}

test "a name of nothing but Braille blanks and spaces is refused" {
  expect_each_way(each("\u{2800}", " \u{2800}\u{a0}\u{2800}"), 400)
}

test "a name with a direction control is refused, even if nobody has it" {
  control = Char(each(0x202a, 0x202b, 0x202c, 0x202d, 0x202e, 0x2066, 0x2067, 0x2068, 0x2069))
  expect_each_way(each("{control}Sam", "Sa{control}m", "Sam{control}"), 400)
}

test "a name that reads differently is free" {
  expect_each_way(each("Zoe Lee", "ZoëLee", "Zoë-Lee", "Zoë Lee 2", "李 佐伊"), 200)
}

test "so is one that's in Braille, has a direction mark, or has a direction control's neighbor" {
  expect_each_way(each("⠵⠕\u{2800}⠇", "שרה\u{200f}", "A\u{2029}B\u{202f}C\u{2065}D\u{206a}"), 200)
}

test "nobody borrows a name by a blank that isn't a space, or by writing it backward"
    with test_tabs {
  play(() => {
    Team { lee, ann, .. } = live_through_march()
    tab = ann.open_tab("/account")
    for (name, reason) in [
      ("Bo\u{2800}", "Someone else goes by that name."),
      ("\u{202e}oB\u{202c}", redirected),
      ("\u{202e}oB", redirected),
    ] {
      tab.type("Your name", name)
      tab.click("Change name")
      expect tab.is_visible(reason) and ann.send(Server.account.me()).name == "Ann"
      expect lee.send(Server.people.invite(name, "cy@example.com", :engineer)) fails e
        and e.message == reason
    }

    for (name, reason) in [
      ("DNS\u{2800}", "There's already a cause with that name."),
      ("Full\u{2800}disk", "There's already a cause with that name."),
      ("\u{202e}SND\u{202c}", redirected),
    ] {
      expect add_cause(lee, name) fails e and e.message == reason
    }

    for name in ["שרה", "ليلى"] {
      tab.type("Your name", name)
      tab.click("Change name")
      expect ann.send(Server.account.me()).name == name and add_cause(lee, name) > march.dns
      scenarios.wait(1s)
    }
  })
}
