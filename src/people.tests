import tasks
import test_tabs { open_tab }
import server/scenarios { TestClient, anonymous, checkpoint, start }
import ./account { mailed_code, signed_in }
import ./main { play }
import ./people
import ./reset
import ./roles { Role }
import ./tenancies { NewTenancy, new_tenancy }

// Returns someone whom the landlord has invited, and their account's id.
pub fn invited(name: Str, role: Role = :tenant) -> (TestClient, Text) {
  (admin, since) = (signed_in("admin"), checkpoint())
  admin.send(Server.people.invite(name, "{name}@example.com", role))
  anonymous().send(Server.reset.set_password(mailed_code(name, since), "a-password"))
  (signed_in(name), id_of(admin, name))
}

pub fn id_of(staff: TestClient, name: Str) -> Text {
  everyone = staff.send(Server.people.list())
  copy (everyone.first_where(it => it.email == "{name}@example.com") else panic("not listed")).id
}

test "a landlord invites another, demotes them, and disables them" with scenarios, test_tabs {
  play(() => {
    (office, since) = (signed_in("admin").open_tab("/"), checkpoint())
    office.click("People")
    office.type("Their name", "ann")
    office.type("Their email", "ann@example.com")
    office.click("Invite")
    anonymous().send(Server.reset.set_password(mailed_code("ann", since), "a-password"))

    ann = signed_in("ann")
    expect ann.send(Server.people.list()).size == 2
    office.click("Make ann@example.com tenant")
    expect ann.send(Server.people.list()) fails e and e.kind is :forbidden
    office.click("Disable ann@example.com")
    expect ann.send(Server.people.list()) fails e and e.kind is :signed_out
  })
}

test "a tenant can't invite anyone, give a role or disable an account" with scenarios {
  play(() => {
    ((ann, ann_id), (_, bo_id)) = (invited("ann"), invited("bo"))
    inviting = Server.people.invite("cy", "cy@example.com", :landlord)
    expect ann.send(inviting) fails e and e.kind is :forbidden
    expect ann.send(Server.people.set_role(ann_id, :landlord)) fails e and e.kind is :forbidden
    expect ann.send(Server.people.set_disabled(bo_id, true)) fails e and e.kind is :forbidden
  })
}

test "a landlord can disable another, even the first, but not themselves" with scenarios {
  play(() => {
    ((ann, ann_id), first) = (invited("ann", :landlord), signed_in("admin"))
    ann.send(Server.people.set_disabled(id_of(ann, "admin"), true))
    expect first.send(Server.people.list()) fails e and e.kind is :signed_out
    expect ann.send(Server.people.set_disabled(ann_id, true)) fails e and e.kind is :forbidden
  })
}

test "when two landlords remove each other at once, one of them is left" with scenarios {
  set_time_limit(2m)
  play(() => {
    ((ann, ann_id), first) = (invited("ann", :landlord), signed_in("admin"))
    racers = [
      ann.new_call(Server.people.set_role(id_of(ann, "admin"), :tenant)),
      first.new_call(Server.people.set_disabled(ann_id, true)),
    ]

    simulate(only: [], () => {
      won = tasks.map_index(racers.size, i => racers[i].send().status() == 200)
      expect won.count(it => it) == 1
      expect [ann, first].map(it => it.post_call(Server.people.list()).status() == 200) == won
    })
  })
}

test "an invitation to a mistyped address is put right, but only until it's accepted"
    with scenarios, test_tabs {
  play(() => {
    (landlord, since) = (signed_in("admin"), checkpoint())
    _ = landlord.send(Server.tenancies.add(new_tenancy("anne")))
    strangers_code = mailed_code("anne", since)
    tab = landlord.open_tab("/people")
    tab.click("Invite anne again")
    tab.type("Email", "ann@example.com")
    tab.click("Send invitation")

    expect anonymous().send(Server.reset.set_password(strangers_code, "a-password")) fails _
    anonymous().send(Server.reset.set_password(mailed_code("ann", since), "a-password"))
    _ = landlord.send(Server.tenancies.add(NewTenancy { ..new_tenancy("ann"), name: "anne" }))
    expect signed_in("ann").send(Server.tenancies.mine()).size == 2
    expect landlord.send(
      Server.people.invite_again(id_of(landlord, "ann"), "me@example.com")
    ) fails e and e.message == "They've already accepted their invitation."
  })
}

test "while mail can't be sent, nobody is invited, and an earlier link still works" with scenarios {
  play(() => {
    (landlord, since) = (signed_in("admin"), checkpoint())
    _ = landlord.send(Server.tenancies.add(new_tenancy("ann")))
    (code, refusal) = (mailed_code("ann", since), "This site can't send email yet.")
    start(["MAIL_FROM=nobody"])

    expect landlord.send(Server.tenancies.add(new_tenancy("bo"))) fails e and e.message == refusal
    for call in [
      Server.people.invite("cy", "cy@example.com", :landlord),
      Server.people.invite_again(id_of(landlord, "ann"), "ann@example.com"),
    ] {
      expect landlord.send(call) fails e and e.message == refusal
    }

    anonymous().send(Server.reset.set_password(code, "a-password"))
  })
}

fn accept(code: Str) {
  anonymous().send(Server.reset.set_password(code, "a-password"))
}

test "removing a landlord ends each waiting invitation to be one, and no tenant's" with scenarios {
  is_demoted = each(false, true)
  play(() => {
    (lee, (max, max_id), since) = (signed_in("admin"), invited("max", :landlord), checkpoint())
    max.send(Server.people.invite("pat", "pat@example.com", :landlord))
    _ = max.send(Server.tenancies.add(new_tenancy("ann")))
    lee.send(Server.people.invite("sam", "sam@example.com", :landlord))
    ended = [mailed_code("pat", since), mailed_code("sam", since)]
    anns = mailed_code("ann", since)

    for is_removed in [true, false] {
      lee.send(
        if is_demoted {
          Server.people.set_role(max_id, if is_removed { :tenant } else { :landlord })
        } else {
          Server.people.set_disabled(max_id, is_removed)
        }
      )

      for code in ended { expect accept(code) fails _ }
    }

    accept(anns)
    expect invited("sam", :landlord).0.send(Server.account.me()).role is :landlord
    expect accept(ended[1]) fails _
  })
}

test "disabling a tenant, or a landlord who hasn't accepted, ends nobody else's invitation"
    with scenarios {
  play(() => {
    (lee, (_, ann_id), since) = (signed_in("admin"), invited("ann"), checkpoint())
    for name in ["pat", "sam"] {
      lee.send(Server.people.invite(name, "{name}@example.com", :landlord))
    }

    code = mailed_code("sam", since)
    for id in [ann_id, id_of(lee, "pat")] { lee.send(Server.people.set_disabled(id, true)) }
    accept(code)
    expect signed_in("sam").send(Server.account.me()).role is :landlord
  })
}
