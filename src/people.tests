import tasks
import test_tabs { css }
import server/scenarios { Checkpoint, TestClient, anonymous, checkpoint, start, wait }
import ./account
import ./helpers { accept, id_of, invited, mailed_code, new_tenancy, signed_in }
import ./main { play }
import ./people
import ./reset
import ./roles { Role }
import ./tenancies { NewTenancy }

test "a landlord invites another, demotes them, and disables them" with scenarios, test_tabs {
  play(() => {
    (office, since) = (signed_in("admin").open_tab("/"), checkpoint())
    office.click("People")
    office.type("Their name", "ann")
    office.type("Their email", "ann@example.com")
    office.click("Invite")
    accept(mailed_code("ann", since))

    ann = signed_in("ann")
    expect ann.send(Server.people.list()).size == 2
    office.click("Make ann@example.com tenant")
    expect ann.send(Server.people.list()) fails e and e.kind is :forbidden
    office.click("Disable ann@example.com")
    expect ann.send(Server.people.list()) fails e and e.kind is :signed_out
  })
}

test "a tenant can't invite anyone, give a role or disable an account" with scenarios {
  play(() => {
    ((ann, ann_id), (_, bo_id)) = (invited("ann"), invited("bo"))
    inviting = Server.people.invite("cy", "cy@example.com", :landlord)
    expect ann.send(inviting) fails e and e.kind is :forbidden
    expect ann.send(Server.people.set_role(ann_id, :landlord)) fails e and e.kind is :forbidden
    expect ann.send(Server.people.set_disabled(bo_id, true)) fails e and e.kind is :forbidden
  })
}

test "a landlord can disable another, even the first, but not themselves" with scenarios {
  play(() => {
    ((ann, ann_id), first) = (invited("ann", :landlord), signed_in("admin"))
    ann.send(Server.people.set_disabled(id_of(ann, "admin"), true))
    expect first.send(Server.people.list()) fails e and e.kind is :signed_out
    expect ann.send(Server.people.set_disabled(ann_id, true)) fails e and e.kind is :forbidden
  })
}

test "when two landlords remove each other at once, one of them is left" with scenarios {
  set_time_limit(2m)
  play(() => {
    ((ann, ann_id), first) = (invited("ann", :landlord), signed_in("admin"))
    racers = [
      ann.new_call(Server.people.set_role(id_of(ann, "admin"), :tenant)),
      first.new_call(Server.people.set_disabled(ann_id, true)),
    ]

    simulate(only: [], () => {
      won = tasks.map_index(racers.size, i => racers[i].send().status() == 200)
      expect won.count(it => it) == 1
      expect [ann, first].map(it => it.post_call(Server.people.list()).status() == 200) == won
    })
  })
}

test "an invitation to a mistyped address is put right, but only until it's accepted"
    with scenarios, test_tabs {
  play(() => {
    (landlord, since) = (signed_in("admin"), checkpoint())
    _ = landlord.send(Server.tenancies.add(new_tenancy("anne")))
    strangers_code = mailed_code("anne", since)
    tab = landlord.open_tab("/people")
    tab.click("Invite anne again")
    tab.type("Email", "ann@example.com")
    tab.click("Send invitation")

    expect accept(strangers_code) fails _
    accept(mailed_code("ann", since))
    _ = landlord.send(Server.tenancies.add(NewTenancy { ..new_tenancy("ann"), name: "anne" }))
    expect signed_in("ann").send(Server.tenancies.mine()).size == 2
    expect landlord.send(
      Server.people.invite_again(id_of(landlord, "ann"), "me@example.com")
    ) fails e and e.message == "They've already accepted their invitation."
  })
}

test "an invited landlord's address is put right too, but not to someone else's"
    with scenarios, test_tabs {
  play(() => {
    (_, landlord, at_first) = (invited("ann"), signed_in("admin"), checkpoint())
    landlord.send(Server.people.invite("Pat", "pta@example.com", :landlord))
    (strangers_code, before) = (mailed_code("pta", at_first), landlord.send(Server.people.list()))
    since = checkpoint()
    expect landlord.send(
      Server.people.invite_again(id_of(landlord, "pta"), "ann@example.com")
    ) fails e and e.code == "taken"
    expect landlord.send(Server.people.list()) == before

    tab = landlord.open_tab("/people")
    tab.click("Invite Pat again")
    tab.type("Email", "pat@example.com")
    tab.click("Send invitation")
    expect tab.is_visible("Invitation sent")
    wait(10s)
    expect since.outgoing_calls("MAIL").size == 1
    expect accept(strangers_code) fails _
    accept(mailed_code("pat", since))
    expect signed_in("pat").send(Server.account.me()).role is :landlord
    expect landlord.send(
      Server.people.invite_again(id_of(landlord, "pat"), "me@example.com")
    ) fails e and e.message == "They've already accepted their invitation."
  })
}

test "while mail can't be sent, nobody is invited, and an earlier link still works" with scenarios {
  play(() => {
    (landlord, since) = (signed_in("admin"), checkpoint())
    _ = landlord.send(Server.tenancies.add(new_tenancy("ann")))
    landlord.send(Server.people.invite("di", "di@example.com", :tenant))
    (code, refusal) = (mailed_code("ann", since), "This site can't send email yet.")
    start(["MAIL_FROM=nobody"])

    expect landlord.send(Server.tenancies.add(new_tenancy("bo"))) fails e and e.message == refusal
    for call in [
      Server.people.invite("cy", "cy@example.com", :landlord),
      Server.people.invite_again(id_of(landlord, "ann"), "ann@example.com"),
      Server.people.set_role(id_of(landlord, "di"), :landlord),
    ] {
      expect landlord.send(call) fails e and e.message == refusal
    }

    accept(code)
  })
}

test "removing a landlord ends each waiting invitation to be one, and no tenant's" with scenarios {
  is_demoted = each(false, true)
  play(() => {
    (lee, (max, max_id), since) = (signed_in("admin"), invited("max", :landlord), checkpoint())
    max.send(Server.people.invite("pat", "pat@example.com", :landlord))
    _ = max.send(Server.tenancies.add(new_tenancy("ann")))
    lee.send(Server.people.invite("sam", "sam@example.com", :landlord))
    ended = [mailed_code("pat", since), mailed_code("sam", since)]
    anns = mailed_code("ann", since)

    for is_removed in [true, false] {
      lee.send(
        if is_demoted {
          Server.people.set_role(max_id, if is_removed { :tenant } else { :landlord })
        } else {
          Server.people.set_disabled(max_id, is_removed)
        }
      )

      for code in ended { expect accept(code) fails _ }
    }

    accept(anns)
    expect invited("sam", :landlord).0.send(Server.account.me()).role is :landlord
    expect accept(ended[1]) fails _
  })
}

test "disabling a tenant, or a landlord who hasn't accepted, ends nobody else's invitation"
    with scenarios {
  play(() => {
    (lee, (_, ann_id), since) = (signed_in("admin"), invited("ann"), checkpoint())
    for name in ["pat", "sam"] {
      lee.send(Server.people.invite(name, "{name}@example.com", :landlord))
    }

    code = mailed_code("sam", since)
    for id in [ann_id, id_of(lee, "pat")] { lee.send(Server.people.set_disabled(id, true)) }
    accept(code)
    expect signed_in("sam").send(Server.account.me()).role is :landlord
  })
}

test "the page names the people whose invitations would end, and asks first"
    with scenarios, test_tabs {
  (button, verb) =
    each(("Disable max@example.com", "Disable"), ("Make max@example.com tenant", "Demote"))
  play(() => {
    (lee, (max, _), _) = (signed_in("admin"), invited("max", :landlord), invited("bo"))
    max.send(Server.people.invite("Pat", "pat@example.com", :landlord))
    _ = max.send(Server.tenancies.add(new_tenancy("ann")))
    lee.send(Server.people.invite("Sam", "sam@example.com", :landlord))
    tab = lee.open_tab("/people")
    for name in ["bo", "sam"] { tab.click("Disable {name}@example.com") }
    expect tab.count(css("dialog")) == 0

    tab.click(button)
    expect tab.is_visible("{verb} max?")
      and tab.is_visible(
        "This also ends every waiting invitation to be a landlord: Pat (pat@example.com), Sam (sam@example.com). Their links won't work again, but you can invite them afresh."
      )
    tab.click("Cancel")
    expect max.send(Server.people.list()).size == 6

    tab.click(button)
    tab.click("{verb} and end invitations")
    expect tab.texts(css(".list small")).map(it => Text(it.cut('@').0))
      == ["admin", "max", "bo", "ann"]
    expect max.send(Server.people.list()) fails _
  })
}

test "someone who's made a landlord before they've accepted needs the new link" with scenarios {
  play(() => {
    (lee, at_first) = (signed_in("admin"), checkpoint())
    lee.send(Server.people.invite("pat", "pat@example.com", :tenant))
    (id, as_tenant, since) = (id_of(lee, "pat"), mailed_code("pat", at_first), checkpoint())
    lee.send(Server.people.set_disabled(id, true))
    expect lee.send(Server.people.set_role(id, :landlord)) fails e
      and e.message == "They need a new link, so enable them first."
    lee.send(Server.people.set_disabled(id, false))

    lee.send(Server.people.set_role(id, :landlord))
    expect accept(as_tenant) fails _
    accept(mailed_code("pat", since))
    expect signed_in("pat").send(Server.account.me()).role is :landlord
  })
}

test "a landlord can be removed while mail can't be sent" with scenarios {
  play(() => {
    (lee, (max, id)) = (signed_in("admin"), invited("max", :landlord))
    start(["MAIL_FROM=nobody"])
    lee.send(each(Server.people.set_role(id, :tenant), Server.people.set_disabled(id, true)))
    expect max.send(Server.people.list()) fails _
  })
}

test "an invitation that's accepted as a landlord is removed is either used or ended"
    with scenarios {
  set_time_limit(2m)
  play(() => {
    (lee, (max, max_id), since) = (signed_in("admin"), invited("max", :landlord), checkpoint())
    max.send(Server.people.invite("pat", "pat@example.com", :landlord))
    racers = [
      anonymous().new_call(Server.reset.set_password(mailed_code("pat", since), "a-password")),
      lee.new_call(Server.people.set_disabled(max_id, true)),
    ]

    simulate(only: [], () => {
      won = tasks.map_index(racers.size, i => racers[i].send().status() == 200)
      expect won[1] and listed(lee, :pat)?.is_invited == if won[0] { some(false) } else { none }
    })
  })
}

test "an invitation that's accepted as its address is corrected is either used or corrected"
    with scenarios {
  set_time_limit(2m)
  play(() => {
    (lee, since) = (signed_in("admin"), checkpoint())
    lee.send(Server.people.invite("pat", "pta@example.com", :landlord))
    racers = [
      anonymous().new_call(Server.reset.set_password(mailed_code("pta", since), "a-password")),
      lee.new_call(Server.people.invite_again(id_of(lee, "pta"), "pat@example.com")),
    ]

    simulate(only: [], () => {
      won = tasks.map_index(racers.size, i => racers[i].send().status() == 200)
      expect won[0] != won[1]
        and listed(lee, :pat) is some(person)
        and person.is_invited == won[1]
        and person.email == if won[1] { "pat@example.com" } else { "pta@example.com" }
    })
  })
}

// ## Generated changes to people

type Who = max | pat | sam
type Change = invite(Role) | invite_again | make(Role) | disable | enable | accept
type Changes = List<(Who, Change)> where it.size <= 8

// A mailed link, and whether a landlord has been removed since, or its owner disabled.
data Link { who: Who, code: Text, is_from_before: Bool = false, was_disabled: Bool = false }

fn listed(landlord: TestClient, who: Who) -> Person? {
  landlord.send(Server.people.list()).first_where(it => it.name == who.name)
}

// Makes a call that may be refused, and returns the code that it mailed, if it did.
fn code_mailed_by(who: Who, call: fn() -> scenarios.Reply) -> Text? {
  since = checkpoint()
  expect call().status() < 500
  wait(10s)
  if since.outgoing_calls("MAIL {who.name}@example.com").is_empty() { return none }
  mailed_code(who.name, since)
}

// They try each link that they've had, and then ask for another.
fn try_to_accept(landlord: TestClient, who: Who, links: [Link]) {
  person = listed(landlord, who) else return
  own = links.filter(it => it.who == who)
  if not person.is_invited { return }

  var used = own.first_where(it => takes(it.code))
  if used is none {
    wait(11m)
    asking = Server.reset.send_link(person.email)
    if code_mailed_by(who, () => anonymous().post_call(asking)) is some(code) and takes(code) {
      used = own.last()
    }
  }

  expect own.last()?.was_disabled == (used is none)
  if used is some(link) and person.role is :landlord { expect not link.is_from_before }
}

fn takes(code: Str) -> Bool {
  anonymous().post_call(Server.reset.set_password(code, "a-password")).status() == 200
}

test "nobody becomes a landlord by an invitation from before a landlord was removed" (
  pats_role: Role,
  changes: Changes,
  removal: Bool,
  later: Changes,
) with scenarios {
  set_time_limit(2m)
  play(() => {
    (lee, _) = (signed_in("admin"), invited("max", :landlord))
    first: List<(Who, Change)> = [(:pat, :invite(pats_role)), (:sam, :invite(:landlord))]
    removing: List<(Who, Change)> = [(:max, if removal { :disable } else { :make(:tenant) })]
    last: List<(Who, Change)> = [
      (:pat, :enable), (:pat, :make(:landlord)), (:pat, :accept), (:sam, :enable), (:sam, :accept),
    ]
    var links = List<Link>()
    for (who, change) in first + changes + removing + later + last {
      (before, was) = (lee.send(Server.people.list()), listed(lee, who))
      (id, email) = (was?.id else "nobody", "{who.name}@example.com")
      call = match change {
        :invite(role) => Server.people.invite(who.name, email, role)
        :invite_again => Server.people.invite_again(id, email)
        :make(role) => Server.people.set_role(id, role)
        :disable => Server.people.set_disabled(id, true)
        :enable => Server.people.set_disabled(id, false)
        :accept => {
          try_to_accept(lee, who, links)
          continue
        }
      }

      if code_mailed_by(who, () => lee.post_call(call)) is some(code) {
        links.push(Link { who, code })
      }

      is_removal = was is some(person)
        and person.role is :landlord
        and not person.is_invited
        and (change is :make(:tenant) or (change is :disable and not person.is_disabled))
      for edit link in links {
        if is_removal { link.is_from_before = true }
        if change is :disable and link.who == who { link.was_disabled = true }
      }

      // Nothing else happens to anyone else.
      stay = before.filter(it => not (is_removal and it.is_invited and it.role is :landlord))
      expect lee.send(Server.people.list()).filter(it => it.email != email)
        == stay.filter(it => it.email != email)
    }
  })
}

// Ann has accepted, and Bo is still invited, so their addresses are taken.
type Mailbox = pta | pat | ann | bo
type Readdressing = send_to(Mailbox) | make(Role) | ask_for_link
type Readdressings = List<Readdressing> where it.size <= 5

fn codes_in(mailbox: Mailbox, since: Checkpoint) -> List<Text> {
  since.outgoing_calls("MAIL {mailbox.name}@example.com").map(mail => {
    Text(mail.body.lines()[0].cut('#').1 else panic("it starts with a link"))
  })
}

test "an invitation can be sent to any free address, and no link at the old one works" (
  first_role: Role,
  changes: Readdressings,
) with scenarios {
  set_time_limit(2m)
  play(() => {
    (lee, _, at_first) = (signed_in("admin"), invited("ann"), checkpoint())
    lee.send(Server.people.invite("bo", "bo@example.com", :tenant))
    lee.send(Server.people.invite("pat", "pta@example.com", first_role))
    id = id_of(lee, "pta")
    var mailbox = Mailbox.pta, role = first_role
    for change in changes + [:send_to(:pat)] {
      wait(11m)
      since = checkpoint()
      match change {
        :send_to(typed) => {
          sending = Server.people.invite_again(id, "{typed.name}@example.com")
          is_free = typed is :pta | :pat
          expect (lee.post_call(sending).status() == 200) == is_free
          wait(10s)
          expect since.outgoing_calls("MAIL").size == if is_free { 1 } else { 0 }
          if is_free and typed != mailbox {
            expect not codes_in(mailbox, at_first).any(code => takes(code))
            mailbox = typed
          }
        }
        :make(given) => {
          lee.send(Server.people.set_role(id, given))
          role = given
        }
        :ask_for_link => anonymous().send(Server.reset.send_link("{mailbox.name}@example.com"))
      }

      expect listed(lee, :pat) is some(person)
        and (person.email, person.role) == ("{mailbox.name}@example.com", role)
        and person.is_invited
    }

    accept(mailed_code("pat", at_first))
    expect signed_in("pat").send(Server.account.me()).role == role
  })
}
