import calls { Edit, Seen }
import server/scenarios { checkpoint, wait }
import ./decisions
import ./helpers {
  end_with, having_paid, id_of, mails_from, month_of, moved_in, new_tenancy, seen, sent, set_rent,
  signed_in, usual_terms,
}
import ./main { play }
import ./people
import ./reports
import ./tenancies
import ./tenancy { Terms }
import ./waivers
import ./statements

test "the tenant, and nobody else, is mailed each decision" with scenarios {
  play(() => {
    ((ann, id), _, landlord) = (moved_in("ann"), moved_in("bo"), signed_in("admin"))
    since = checkpoint()
    ann.send(Server.reports.report(id, sent(1_000, "01-02")))
    for call in [
      Server.decisions.confirm(seen(id, 1), sent(1_000, "01-02")),
      Server.decisions.confirm(seen(id, 1, revision: 1), sent(900, "01-02"), note: "Less"),
      Server.decisions.reject(seen(id, 1, revision: 2), "It bounced"),
      Server.decisions.record(id, sent(20, "02-02")),
    ] {
      landlord.send(call)
      wait(10s)
    }

    mails = since.outgoing_calls("MAIL ann@example.com")
    expect mails.map(it => Text(it.body.lines()[0])) == [
      "Payment #1 was confirmed by your landlord.",
      "Payment #1 was corrected by your landlord.",
      "Payment #1 was marked as not received by your landlord.",
      "Payment #2 was recorded by your landlord.",
    ]
    expect since.outgoing_calls("MAIL bo@example.com").is_empty()
  })
}

test "the mail about a change links to the statement, and has no amounts" with scenarios {
  play(() => {
    ((_, id), _) = (moved_in("ann"), moved_in("bo"))
    since = checkpoint()
    set_rent(id, 5, 1_234)
    wait(10s)
    end_with(id, month_of(6))
    wait(10s)
    link = "Your statement is at https://app.example/tenancies/{id}"
    expect since.outgoing_calls("MAIL").map(it => it.body.lines().join("|")) == [
      "Your landlord has changed your tenancy's terms.||{link}",
      "Your landlord has changed your tenancy's last month.||{link}",
    ]
    expect since.outgoing_calls("MAIL ann@example.com").size == 2
  })
}

test "a tenant who can't sign in isn't mailed about a change" with scenarios {
  play(() => {
    landlord = signed_in("admin")
    has_accepted = each(false, true)
    id = if has_accepted {
      moved_in("ann").1
    } else {
      landlord.send(Server.tenancies.add(new_tenancy("ann")))
    }

    if has_accepted {
      landlord.send(Server.people.set_disabled(id_of(landlord, "ann"), true))
    }

    expect mails_from(() => set_rent(id, 5, 900)) == 0
    expect mails_from(() => end_with(id, month_of(6))) == 0
  })
}

test "a save that changes nothing sends nothing" with scenarios {
  play(() => {
    (_, id) = moved_in("ann")
    expect [1, 4].map(n => mails_from(() => set_rent(id, n, 1_000))) == [0, 0]
    expect [4, 4, 5].map(n => mails_from(() => set_rent(id, n, 900))) == [1, 0, 0]
    expect [none, some(month_of(6)), some(month_of(6))].map(
      last => mails_from(() => end_with(id, last))
    ) == [0, 1, 0]
  })
}

// There are few choices, so that a save often changes nothing.
type Soon = Int where 1 <= it <= 6

table Offer | terms: Terms {
  usual     | usual_terms
  cheaper   | Terms { ..usual_terms, rent: 900 }
  dearer    | Terms { ..usual_terms, rent: 1_100 }
  stricter  | Terms { ..usual_terms, grace_days: 0 }
  milder    | Terms { ..usual_terms, late_fee: 10 }
}

type Change = terms(Soon, Offer) | last_month(Soon?) | rename | waive(Soon) | wait_a_day
type Changes = List<Change> where it.size <= 8

test "a tenant is mailed just when their terms or their last month have changed" (changes: Changes)
    with scenarios {
  set_time_limit(2m)
  play(() => {
    (id, landlord) = (having_paid([sent(1_000, "01-01")]), signed_in("admin"))
    landlord.send(Server.decisions.record(id, sent(3_000, "02-10")))
    for change in changes {
      was = landlord.send(Server.statements.statement(id))
      agreement = Seen.of(was.agreement)
      mails = mails_from(() => {
        reply = match change {
          :terms(n, offer) =>
            landlord.post_call(Server.tenancies.set_terms(agreement, month_of(n), offer.terms))
          :last_month(n) => landlord.post_call(
            Server.tenancies.set_last_month(agreement, n.map(it => month_of(it)))
          )
          :rename => landlord.post_call(Server.tenancies.rename(id, Edit.of(was.home, "The loft")))
          :waive(n) => landlord.post_call(Server.waivers.waive(id, month_of(n), "Ill"))
          :wait_a_day => return wait(24h)
        }

        expect reply.status() < 500
      })

      now = landlord.send(Server.statements.statement(id))
      expect mails == if now.agreement == was.agreement { 0 } else { 1 }
    }
  })
}
