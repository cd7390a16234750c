import server/access_test { Customer }
import server/scenarios { anonymous }
import server/two_worlds
import ./account { joined, signed_in }
import ./decisions
import ./main { play }
import ./people { id_of, invited }
import ./reports { seen, sent }
import ./statements
import ./tenancies { moved_in, new_tenancy }

// This finds each export by itself, and fails if a tenant can see or change what's another's, or
// use what's only for a landlord.
test "each route keeps users apart" with scenarios {
  set_time_limit(5m)
  access_test.run(play, set_up_users, [
    :shared("/_calls/account/join"),
    :shared("/_calls/reset/*"),
  ])
}

// This plays a scene twice, changing only a secret, and fails if any route then sends an outsider
// something different.
test "only a landlord can tell what a tenant's email address is" with scenarios {
  set_time_limit(5m)
  two_worlds.run(play, worlds => {
    (admin, (bo, _)) = (signed_in("admin"), invited("bo"))
    _ = worlds.secretly_either(
      owner: admin,
      outsiders: [bo, anonymous()],
      () => admin.post_call(Server.people.invite("Ann", "ann@example.com", :tenant)),
      () => admin.post_call(Server.people.invite("Ann", "amy@example.com", :tenant)),
    )
  })
}

test "nothing that one tenant reads or does tells them what another has paid" with scenarios {
  set_time_limit(5m)
  two_worlds.run(play, worlds => {
    ((ann, id), (bo, _), landlord) = (moved_in("ann"), moved_in("bo"), signed_in("admin"))
    _ = worlds.secretly_either(
      owner: ann,
      outsiders: [bo, anonymous()],
      () => landlord.post_call(Server.decisions.record(id, sent(2_000, "01-02"), note: "Early")),
      () => landlord.post_call(Server.decisions.record(id, sent(15, "02-20"), note: "Broke")),
    )
  })
}

test "another tenant's statement is as good as missing" with scenarios {
  play(() => {
    ((_, id), (bo, _)) = (moved_in("ann"), moved_in("bo"))
    expect bo.send(Server.statements.statement(id)) fails e and e.kind is :not_found
    expect bo.send(Server.statements.preview(id, none, sent(1_000, "01-02"))) fails e
      and e.kind is :not_found
    expect anonymous().send(Server.statements.statement(id)) fails e and e.kind is :signed_out
  })
}

// This is called for each of two users, on one server. If the test can't make an export work, it
// prints a line to add here, and a release waits for that.
fn set_up_users(name: Str) -> Customer {
  (tenant, signed_out, landlord) = (joined(name), joined("old-{name}"), signed_in("admin"))
  expect signed_out.post("/_calls/sign_out", "").status() == 204
  (leaver, leaver_id) = invited("left-{name}", :landlord)
  id = landlord.send(Server.tenancies.add(new_tenancy(name)))
  for on in ["01-02", "01-12", "01-22", "02-02"] {
    tenant.send(Server.reports.report(id, sent(1_000, on, for_fees: 50), note: "From {name}"))
  }

  tenant.send(Server.reports.withdraw(seen(id, 1)))
  landlord.send(Server.decisions.confirm(seen(id, 2), sent(1_000, "01-12", for_fees: 50)))
  landlord.send(Server.people.invite("new-{name}", "new-{name}@example.com", :tenant))
  newcomer_id = id_of(landlord, "new-{name}")
  landlord.send(Server.people.invite_again(newcomer_id, "new-{name}@example.com"))
  landlord.send(Server.people.set_role(newcomer_id, :landlord))
  Customer {
    people: [tenant],
    staff: [copy landlord],  // They may see every tenant's data.
    staff_only: [
      "/_calls/decisions/*", "/_calls/office/*",
      "/_calls/people/*", "/_calls/tenancies/add", "/_calls/tenancies/delete",
      "/_calls/tenancies/rename", "/_calls/tenancies/set_last_month", "/_calls/tenancies/set_terms",
      "/_calls/waivers/*",
    ],
    refused: [(signed_out, "/_calls/account/me")],
    leavers: [(leaver, landlord.new_call(Server.people.set_disabled(leaver_id, true)))],
  }
}
