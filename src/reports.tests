import server/scenarios
import ../share/money { Amount }
import ./account { signed_in }
import ./main { play }
import ./tenancies { moved_in }
import ./tenancy { day }

pub fn sent(amount: Amount, on: Str, includes_fees: Bool = false) -> Transfer {
  Transfer { amount, arrived_on: day("2027-{on}"), includes_fees }
}

pub fn seen(tenancy_id: Str, number: Int, revision: Int = 0) -> Seen<PaymentVersion> {
  Seen.of(PaymentVersion { tenancy_id, number, revision })
}

test "only the tenant can report or withdraw a payment" with scenarios {
  play(() => {
    ((ann, id), (bo, _), landlord) = (moved_in("ann"), moved_in("bo"), signed_in("admin"))
    reporting = Server.reports.report(id, sent(1_000, "01-02"))
    withdrawing = Server.reports.withdraw(seen(id, 1))
    for call in [reporting, withdrawing] {
      expect bo.send(call) fails e and e.kind is :not_found
      expect landlord.send(call) fails e and e.kind is :forbidden
      ann.send(call)
    }

    expect ann.send(Server.reports.withdraw(seen(id, 1, revision: 1))) fails e
      and e.message == "Only a report that's still waiting can be withdrawn."
  })
}

test "a payment can be dated today, but not tomorrow or in the wrong year" with scenarios {
  play(() => {
    (ann, id) = moved_in("ann")
    expect ann.send(Server.reports.report(id, sent(10, "03-02"))) fails e
      and e.message.contains("hasn't come yet")
    last_year = Transfer { amount: 10, arrived_on: day("2026-01-02") }
    expect ann.send(Server.reports.report(id, last_year)) fails e
      and e.message.contains("Check the year")
    ann.send(Server.reports.report(id, sent(10, "03-01")))
  })
}

test "the same money isn't reported twice by mistake" with scenarios {
  play(() => {
    (ann, id) = moved_in("ann")
    ann.send(Server.reports.report(id, sent(250, "01-08")))
    expect ann.send(Server.reports.report(id, sent(250, each("01-03", "01-08", "01-13")))) fails e
      and e.code == "lookalike"
    ann.send(Server.reports.report(id, sent(250, "01-15")))
    ann.send(Server.reports.report(id, sent(250, "01-08"), is_separate: true))
  })
}

test "a tenant can have only so many reports waiting" with scenarios {
  play(() => {
    (ann, id) = moved_in("ann")
    reporting = Server.reports.report(id, sent(1, "01-02"), is_separate: true)
    for _ in 0..24 { ann.send(reporting) }
    expect ann.send(reporting) fails e and e.message.contains("24 reports waiting")
    ann.send(Server.reports.withdraw(seen(id, 3)))
    ann.send(reporting)
  })
}
