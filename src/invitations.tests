// What becomes of an invitation when its sender is disabled or demoted.
import tasks
import server/scenarios { TestClient, anonymous, checkpoint, kill, start, wait }
import ./account { mailed_code, signed_in }
import ./main { play }
import ./march { live_through_march }
import ./people { id_of, invited, names_listed }
import ./reset
import ./roles { Role }

with scenarios

// Returns the code in the invitation's link.
fn send_invitation(sender: TestClient, name: Str, role: Role = :engineer) -> Text {
  since = checkpoint()
  sender.send(Server.people.invite(name, "{name.lower_ascii()}@example.com", role))
  mailed_code(name, since)
}

fn joins_by(code: Str) -> Bool {
  anonymous().send(Server.reset.set_password(code, "a-password")) catch refusal {
    expect refusal.code == "bad-link"
    return false
  }

  true
}

fn gets_new_link(login: Str) -> Bool {
  wait(11m)  // Links are sent at most every ten minutes.
  since = checkpoint()
  anonymous().send(Server.reset.send_link("{login}@example.com"))
  wait(1m)
  not since.outgoing_calls("MAIL {login}@example.com").is_empty()
}

test "an admin who is disabled can't come back by their own invitation" {
  play(() => {
    (admin, (max, max_id)) = (signed_in("admin"), invited("Max", :admin))
    spares_code = send_invitation(max, "Spare", :admin)
    expect joins_by(send_invitation(max, "Kim"))
    kill()
    start([])
    for is_disabled in [true, false] {
      admin.send(Server.people.set_disabled(max_id, is_disabled))
      expect not joins_by(spares_code) and not gets_new_link("spare")
      expect names_listed(admin) == ["Admin", "Kim", "Max"]
      expect signed_in("kim").send(Server.account.me()).name == "Kim"
    }

    expect joins_by(send_invitation(admin, "Spare", :admin)) and gets_new_link("spare")
  })
}

test "a demotion withdraws the invitations that they sent last, and a promotion doesn't" {
  role = each(Role.engineer, Role.admin)
  play(() => {
    (admin, (lee, lee_id)) = (signed_in("admin"), invited("Lee", :lead))
    (kims_code, _) = (send_invitation(lee, "Kim"), send_invitation(lee, "Jo"))
    jos_code = send_invitation(admin, "Jo")
    admin.send(Server.people.set_role(lee_id, role))
    expect joins_by(kims_code) == (role is :admin)
    expect joins_by(jos_code)
  })
}

test "a new link that the guest asks for ends with its invitation's sender too" {
  play(() => {
    (lee, admin) = (live_through_march().lee, signed_in("admin"))
    _ = send_invitation(lee, "Kim")
    since = checkpoint()
    expect gets_new_link("kim")
    new_code = mailed_code("Kim", since)
    admin.send(Server.people.set_disabled(id_of(admin, "lee"), true))
    expect not joins_by(new_code) and names_listed(admin) == ["Admin", "Ann", "Bo", "Lee"]
  })
}

fn oust(admin: TestClient, id: Str, is_demotion: Bool) -> scenarios.Reply {
  if is_demotion { return admin.post_call(Server.people.set_role(id, :lead)) }
  admin.post_call(Server.people.set_disabled(id, true))
}

test "as an admin is ousted, their guest joins first or not at all, and no new invitation lasts" {
  play(() => {
    (admin, (max, max_id)) = (signed_in("admin"), invited("Max", :admin))
    (code, is_demotion) = (send_invitation(max, "Kim"), each(true, false))
    simulate(only: [], () => {
      replies = tasks.map_index(3, turn => match turn {
        0 => oust(admin, max_id, is_demotion)
        1 => anonymous().post_call(Server.reset.set_password(code, "a-password"))
        else => max.post_call(Server.people.invite("Spare", "spare@example.com", :admin))
      })

      expect (replies[0].status(), replies[1].status(), names_listed(admin).join(", ")[..]) is (
        200,
        200,
        "Admin, Kim, Max",
      ) | (200, 400, "Admin, Max")
    })
  })
}

test "an admin is ousted along with their invitations, even through a crash" {
  set_time_limit(5m)
  play(() => {
    (admin, (max, max_id)) = (signed_in("admin"), invited("Max", :admin))
    (code, is_demotion) = (send_invitation(max, "Spare", :admin), each(true, false))
    _ = simulate(() => oust(admin, max_id, is_demotion))
    everyone = admin.send(Server.people.list())
    is_ousted = everyone.any(it => it.id == max_id and (it.is_disabled or it.role is :lead))
    expect everyone.any(it => it.name == "Spare") == not is_ousted
    if is_ousted { expect not joins_by(code) }
  })
}

// ## Any order of events

type Person = max | lee | kim | jo

// The first admin takes each step that names nobody to take it.
type Step =
  | invite(sender: Person?, guest: Person, role: Role)
  | accept(Person)
  | withdraw(Person)
  | set_role(Person, Role)
  | set_disabled(Person, Bool)
  | restart

type Steps = List<Step> where it.size <= 20

// `code` is the one that should work, if any.
data PlainAccount {
  role: Role,
  sender: Person?,
  code: Text?,
  has_joined: Bool = false,
  is_disabled: Bool = false,
}

// Who has an account, by the words of NOTES.md.
data PlainTeam {
  admin: TestClient,
  accounts: Map<Person, PlainAccount> = Map(),
  mailed: List<(Person, Text)> = [],
}

fn PlainTeam.take_step(edit self, step: Step) {
  match step {
    :invite(sender, guest, role) => @invite(sender, guest, role)
    :accept(person) => for (guest, code) in copy @mailed {
      if guest == person { @try_code(guest, code) }
    }
    :withdraw(person) => if @accounts.get(person)?.has_joined == false {
      @admin.send(Server.people.withdraw(id_of(@admin, person.name)))
      _ = @accounts.swap_remove(person)
    }
    :set_role(person, role) => if edit @accounts.get(person) is some(account) {
      @admin.send(Server.people.set_role(id_of(@admin, person.name), role))
      was = replace(edit account.role, role)
      if role.rank() < was.rank() { @end_invitations_from(person) }
    }
    :set_disabled(person, is_disabled) => if edit @accounts.get(person) is some(account) {
      @admin.send(Server.people.set_disabled(id_of(@admin, person.name), is_disabled))
      account.is_disabled = is_disabled
      if is_disabled {
        account.code = none
        @end_invitations_from(person)
      }
    }
    :restart => {
      kill()
      start([])
    }
  }
}

fn PlainTeam.end_invitations_from(edit self, sender: Person) {
  @accounts.retain((_, account) => account.has_joined or account.sender != sender)
}

fn PlainTeam.invite(edit self, sender: Person?, guest: Person, role: Role) {
  var (login, senders_role) = ("admin", Role.admin)
  if sender is some(person) {
    account = @accounts.get(person) else return
    if not account.has_joined or account.is_disabled { return }
    (login, senders_role) = (person.name, account.role)
  }

  earlier = copy @accounts.get(guest)
  is_free = earlier?.has_joined != true and earlier?.is_disabled != true
  is_for_engineer = role is :engineer and earlier?.role is none | some(:engineer)
  if is_free and (senders_role is :admin or (senders_role is :lead and is_for_engineer)) {
    code = send_invitation(signed_in(login), guest.name, role)
    @accounts[guest] = PlainAccount { role, sender, code }
    @mailed.push((guest, code))
  } else {
    expect send_invitation(signed_in(login), guest.name, role) fails _
  }
}

fn PlainTeam.try_code(edit self, guest: Person, code: Text) {
  should_work = @accounts.get(guest)?.code == code
  expect joins_by(code) == should_work
  if should_work and edit @accounts.get(guest) is some(account) {
    (account.has_joined, account.code) = (true, none)
    @mailed.retain(it => it.1 != code)
  }
}

const opening: List<Step> = [
  :invite(none, :max, :admin),
  :accept(:max),
  :invite(:max, :lee, :lead),
  :accept(:lee),
  :invite(:max, :kim, :admin),
  :invite(:lee, :jo, :engineer),
]

test "a link works just while its sender hasn't been disabled or demoted since" (steps: Steps) {
  set_time_limit(5m)
  play(() => {
    var team = PlainTeam { admin: signed_in("admin") }
    for step in opening + steps + Person.all.map(person => Step.accept(person)) {
      team.take_step(step)
      expected = team.accounts.map((person, _) => Text(person.name)) + ["Admin"]
      expect names_listed(team.admin) == expected.sorted()
    }
  })
}
