import calls { Edit, Seen }
import json
import server/access_test { Customer }
import server/request_search
import server/scenarios { TestClient, anonymous }
import server/two_worlds
import ./charges
import ./credits
import ./decisions
import ./helpers {
  agreed, day, id_of, invited, month_of, moved_in, new_tenancy, seen, sent, signed_in, usual_terms,
}
import ./main { play }
import ./moves
import ./people
import ./reports
import ./spreadsheet
import ./statements
import ./tenancies { Agreement }
import ./tenancy { Terms, TermsChange }
import ./waivers

// This finds each export by itself, and fails if a tenant can see or change what's another's, or
// use what's only for a landlord. It notes that the overview shows a tenant nothing of their own,
// which is intended.
test "each route keeps users apart" with scenarios {
  set_time_limit(5m)
  access_test.run(play, set_up_users, [
    :shared("/_calls/account/join"),
    :shared("/_calls/reset/*"),
  ])
}

// The proofs say nothing of a call that panics, so this sends generated ones and fails on a 500.
// Each seed takes several seconds. Nobody can join, and a mailed link works only once.
test "no request panics or breaks a rule" with scenarios {
  set_time_limit(5m)
  request_search.run(play, each(1, 2, 3, 4, 5, 6, 7, 8), set_up_users, except: [
    "POST /_calls/account/join",
    "POST /_calls/reset/set_password",
  ])
}

// This plays a scene twice, changing only a secret, and fails if any route then sends an outsider
// something different.
test "only a landlord can tell what a tenant's email address is" with scenarios {
  set_time_limit(5m)
  two_worlds.run(play, worlds => {
    (admin, (bo, _), (cy, cys_id)) = (signed_in("admin"), invited("bo"), moved_in("cy"))
    _ = worlds.secretly_either(
      owner: admin,
      outsiders: [bo, cy, anonymous()],
      () => admin.post_call(Server.people.invite("Ann", "ann@example.com", :tenant)),
      () => admin.post_call(Server.people.invite("Ann", "amy@example.com", :tenant)),
    )

    for outsider in [bo, cy, anonymous()] { pry(outsider, cys_id) }
  })
}

test "nothing that one tenant reads or does tells them what another has paid" with scenarios {
  set_time_limit(5m)
  two_worlds.run(play, worlds => {
    ((ann, id), (bo, _), landlord) = (moved_in("ann"), moved_in("bo"), signed_in("admin"))
    _ = worlds.secretly_either(
      owner: ann,
      outsiders: [bo, anonymous()],
      () => landlord.post_call(Server.decisions.record(id, sent(2_000, "01-02"), note: "Early")),
      () => landlord.post_call(Server.decisions.record(id, sent(15, "02-20"), note: "Broke")),
    )

    for outsider in [bo, anonymous()] { pry(outsider, id) }
  })
}

// The two worlds differ in its number there, its history, and whether its tenant reported it.
test "a payment that's moved from one tenant to another tells nothing of the statement it left"
    with scenarios {
  set_time_limit(5m)
  two_worlds.run(play, worlds => {
    ((ann, id), (bo, bos_id), landlord) = (moved_in("ann"), moved_in("bo"), signed_in("admin"))
    (money, other) = (sent(900, "01-20"), sent(2_000, "01-02"))
    _ = worlds.secretly_either(
      owner: ann,
      outsiders: [bo],
      () => {
        ann.send(Server.reports.report(id, other, note: "Check 41"))
        landlord.send(Server.decisions.confirm(seen(id, 1), money, note: "Short again"))
        landlord.post_call(Server.decisions.record(id, sent(15, "02-20")))
      },
      () => {
        landlord.send(Server.decisions.record(id, sent(15, "02-20")))
        landlord.post_call(Server.decisions.record(id, money, note: "Cash"))
      },
    )

    listed = landlord.send(Server.statements.statement(id)).payments
    misfiled = listed.first_where(it => it.latest.transfer == money) else panic("both have it")
    landlord.send(Server.moves.move(Seen.of(misfiled.version), bos_id, "Wrong line"))
    pry(bo, bos_id)
  })
}

test "nothing tells a tenant that another has a tenancy, even the id of their own next one"
    with scenarios {
  set_time_limit(5m)
  two_worlds.run(play, worlds => {
    (ann, (bo, _), landlord) = (invited("ann").0, moved_in("bo"), signed_in("admin"))
    added = worlds.secretly(
      owner: ann,
      outsiders: [bo],
      () => landlord.post_call(Server.tenancies.add(new_tenancy("ann"))),
    )

    pry(bo, json.decode<Text>(added.body))
    _ = landlord.send(Server.tenancies.add(new_tenancy("bo")))
  })
}

// Makes each call about a tenancy and its first payment, with arguments that fit them.
fn pry(outsider: TestClient, id: Str) {
  (payment, money) = (seen(id, 1), sent(2_000, "01-02"))
  periods = [TermsChange { month: month_of(1), terms: usual_terms }]
  agreement = Seen.of(Agreement { id, first_due: day("2027-01-01"), periods, last_month: none })
  _ = outsider.post_call(Server.statements.statement(id))
  _ = outsider.post_call(Server.statements.preview(id, 1, none))
  _ = outsider.post_call(Server.statements.preview(id, none, money))
  _ = outsider.post_call(Server.credits.preview(id, month_of(1), 120))
  _ = outsider.post_call(Server.moves.destinations(id))
  _ = outsider.post_call(Server.spreadsheet.as_csv(id))
  for call in [
    Server.reports.report(id, money),
    Server.reports.withdraw(payment),
    Server.decisions.record(id, money),
    Server.decisions.confirm(payment, money),
    Server.decisions.reject(payment, "No"),
    Server.moves.move(payment, id, "Mine"),
    Server.waivers.waive(id, month_of(1), "Ill"),
    Server.credits.give(id, month_of(1), 120, "Repair"),
    Server.charges.add(id, 80, "Water"),
    Server.charges.cancel(id, 1, "Misread"),
    Server.tenancies.set_terms(agreement, month_of(1), Terms { ..usual_terms, rent: 1_001 }),
    Server.tenancies.set_last_month(agreement, month_of(2)),
    Server.tenancies.delete(agreement),
  ] {
    _ = outsider.post_call(call)
  }
}

test "another tenant's statement is as good as missing" with scenarios {
  play(() => {
    ((_, id), (bo, _)) = (moved_in("ann"), moved_in("bo"))
    expect bo.send(Server.statements.statement(id)) fails e and e.kind is :not_found
    expect bo.send(Server.statements.preview(id, none, sent(1_000, "01-02"))) fails e
      and e.kind is :not_found
    expect anonymous().send(Server.statements.statement(id)) fails e and e.kind is :signed_out
  })
}

// This is called for each of two users, on one server. If the test can't make an export work, it
// prints a line to add here, and a release waits for that.
fn set_up_users(name: Str) -> Customer {
  (tenant, signed_out, landlord) = (invited(name).0, invited("old-{name}").0, signed_in("admin"))
  expect signed_out.post("/_calls/sign_out", "").status() == 204
  (leaver, leaver_id) = invited("left-{name}", :landlord)
  add_and_delete_tenancy(landlord, name)
  id = landlord.send(Server.tenancies.add(new_tenancy(name)))
  for on in ["01-02", "01-12", "01-22", "02-02"] {
    tenant.send(Server.reports.report(id, sent(1_000, on, for_fees: 50), note: "From {name}"))
  }

  _ = tenant.send(Server.statements.preview(id, 1, sent(1_000, "01-02")))
  tenant.send(Server.reports.withdraw(seen(id, 1)))
  _ = landlord.send(Server.tenancies.rename(id, Edit.of("{name}'s flat", "{name}'s loft")))
  landlord.send(Server.people.invite("new-{name}", "new-{name}@example.com", :tenant))
  newcomer_id = id_of(landlord, "new-{name}")
  landlord.send(Server.people.invite_again(newcomer_id, "new-{name}@example.com"))
  landlord.send(Server.people.set_role(newcomer_id, :landlord))
  landlord.send(Server.decisions.confirm(seen(id, 2), sent(1_000, "01-12", for_fees: 50)))
  second_id = landlord.send(Server.tenancies.add(new_tenancy(name)))
  landlord.send(Server.decisions.record(second_id, sent(100, "01-05"), note: "Cash from {name}"))
  _ = landlord.send(Server.moves.destinations(second_id))
  landlord.send(Server.moves.move(seen(second_id, 1), id, "Meant for {name}'s loft"))
  _ = landlord.send(Server.credits.preview(id, month_of(2), 120))
  landlord.send(Server.credits.give(id, month_of(2), 120, "A repair by {name}"))
  for _ in 0..3 {
    landlord.send(Server.charges.add(id, 80, "Water for {name}"))
  }

  landlord.send(Server.charges.cancel(id, 1, "{name}'s meter was misread"))
  Customer {
    people: [tenant],
    staff: [copy landlord],  // They may see every tenant's data.
    staff_only: [
      "/_calls/decisions/*", "/_calls/office/*",
      "/_calls/people/*", "/_calls/tenancies/add", "/_calls/tenancies/delete",
      "/_calls/tenancies/rename", "/_calls/tenancies/set_last_month", "/_calls/tenancies/set_terms",
      "/_calls/waivers/*", "/_calls/credits/*", "/_calls/charges/*", "/_calls/moves/*",
    ],
    refused: [(signed_out, "/_calls/account/me")],
    leavers: [(leaver, landlord.new_call(Server.people.set_disabled(leaver_id, true)))],
  }
}

// The search seldom gets these calls to succeed unless it has an example of each.
fn add_and_delete_tenancy(landlord: TestClient, name: Str) {
  id = landlord.send(Server.tenancies.add(new_tenancy(name)))
  cheaper = Terms { ..usual_terms, rent: 900 }
  landlord.send(Server.tenancies.set_terms(agreed(landlord, id), month_of(2), cheaper))
  landlord.send(Server.tenancies.set_last_month(agreed(landlord, id), month_of(6)))
  landlord.send(Server.waivers.waive(id, month_of(1), "Ill"))
  landlord.send(Server.tenancies.delete(agreed(landlord, id)))
}
