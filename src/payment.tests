import server/scenarios
import ./decisions
import ./helpers {
  day, having_paid, month_of, owed_and_ahead, record, seen, sent, shown, signed_in, usual_terms,
}
import ./main { play }
import ./reports
import ./statements { Statement }
import ./tenancy { Terms }
import ./waivers

// January and February are paid late, and half of March in time.
fn two_late_months() -> List<Transfer> {
  [sent(1_000, "01-10"), sent(1_000, "02-10"), sent(500, "03-01")]
}

fn unpaid_fees(statement: Statement) -> List<Money> {
  statement.months[..3].map(it => it.fee_unpaid)
}

fn march_cover(statement: Statement) -> List<Money> {
  statement.months[2].rent_parts.map(it => it.amount)
}

test "a payment pays just the fee that it said, and the rest keeps March on time" with scenarios {
  play(() => {
    statement =
      shown(having_paid(two_late_months() + [sent(550, "02-20", for_fees: 50)], today: "03-08"))
    expect unpaid_fees(statement) == [0, 50, 0] and statement.balance.owed == 50
    expect statement.months[2].standing is :on_time and march_cover(statement) == [500, 500]
  })
}

test "a correction that adds an older fee takes nothing more from March's rent" with scenarios {
  play(() => {
    transfers = [
      sent(1_000, "01-05"),
      sent(1_000, "02-10"),
      sent(550, "02-20", for_fees: 50),
      sent(500, "03-01"),
    ]

    id = having_paid(transfers, today: "03-08")
    before = shown(id)
    expect before.months[..3].map(it => it.fee) == [0, 50, 0] and before.balance.owed == 0

    signed_in("admin")
      .send(Server.decisions.confirm(seen(id, 1), sent(1_000, "01-07"), note: "Slow"))
    after = shown(id)
    expect after.months[0].fee == 50 and unpaid_fees(after) == [0, 50, 0]
    expect after.months[2].standing is :on_time and after.balance.owed == 50
  })
}

test "a payment that says enough for both fees, or was saved with just a tick, pays both"
    with scenarios {
  ticked = TransferV1 { amount: 550, arrived_on: day("2027-02-20"), includes_fees: true }
  transfer = each(sent(550, "02-20", for_fees: 100), Transfer.upgrade(ticked))
  play(() => {
    statement = shown(having_paid(two_late_months() + [transfer], today: "03-08"))
    expect unpaid_fees(statement) == [0, 0, 50] and statement.months[2].shortfall == 50
    expect statement.balance.owed == 100
  })
}

test "a saved tick stands for the whole payment, and no tick for none of it" (saved: TransferV1) {
  transfer = Transfer.upgrade(saved)
  expect transfer.amount == saved.amount and transfer.arrived_on == saved.arrived_on
  expect transfer.receipt(1).for_fees == if saved.includes_fees { saved.amount } else { 0 }
}

test "what was said to be for fees is rent once they're waived" with scenarios {
  play(() => {
    id = having_paid(two_late_months() + [sent(550, "02-20", for_fees: 50)], today: "03-08")
    for n in [1, 2] {
      signed_in("admin").send(Server.waivers.waive(id, month_of(n), "Ill"))
    }

    statement = shown(id)
    expect march_cover(statement) == [550, 450]
    expect statement.balance.owed == 0 and statement.balance.ahead == 50
  })
}

test "missing later months doesn't take back a fee that was paid" with scenarios {
  play(() => {
    statement = shown(having_paid([sent(1_050, "01-10", for_fees: 50)], today: "03-08"))
    expect unpaid_fees(statement) == [0, 50, 50] and statement.balance.owed == 2_100
    expect statement.months[1..3].map(it => it.shortfall) == [1_000, 1_000]
  })
}

test "a month that a payment can pay in full comes before the fee that it named" with scenarios {
  play(() => {
    transfers = [
      sent(1_000, "01-10"),
      sent(1_000, "01-28", for_fees: 50),
      sent(1_000, "03-01", for_fees: 50),
    ]

    statement = shown(having_paid(transfers, today: "03-08"))
    expect statement.months[1..3].all(it => it.standing is :on_time)
    expect unpaid_fees(statement) == [50, 0, 0] and statement.balance.owed == 50
  })
}

test "a correction can lower the amount for fees, but not raise it above the report"
    with scenarios {
  play(() => {
    (id, landlord) = (having_paid(two_late_months(), today: "03-08"), signed_in("admin"))
    reported = sent(550, "02-20", for_fees: 50)
    (higher, lower) = (sent(550, "02-20", for_fees: 100), sent(550, "02-20", for_fees: 25))
    signed_in("ann").send(Server.reports.report(id, reported))
    expect landlord.send(Server.decisions.confirm(seen(id, 4), higher, note: "Both")) fails e
      and e.message
        == "The tenant reported 50.00 for fees and charges, so you can't raise it above that."
    expect shown(id).waiting.size == 1
    expect landlord.send(Server.decisions.confirm(seen(id, 4), lower)) fails e
      and e.message == "Tell the tenant why you've changed it."

    landlord.send(Server.decisions.confirm(seen(id, 4), lower, note: "As we agreed"))
    statement = shown(id)
    expect statement.months[2].standing is :on_time
    expect statement.balance.fees == 75 and statement.balance.ahead == 25

    landlord.send(Server.decisions.confirm(seen(id, 4, revision: 1), reported, note: "My mistake"))
    expect shown(id).balance.fees == 50
  })
}

test "paying just what's owed clears it, though the fees come to a month's rent" with scenarios {
  transfers = each(
    [sent(300, "02-20"), sent(100, "03-01", for_fees: 100)],
    [sent(295, "02-20"), sent(105, "03-01", for_fees: 100)],
  )

  play(() => {
    balance = shown(having_paid(transfers, terms: Terms { ..usual_terms, rent: 100 })).balance
    expect balance.owed == 0 and balance.ahead == 0
  })
}

test "a payment that's all for fees pays them, though it could finish next month" with scenarios {
  play(() => {
    balance = shown(having_paid([sent(3_960, "01-10"), sent(50, "03-01", for_fees: 50)])).balance
    expect balance.owed == 0 and balance.ahead == 960
  })
}

test "the amount for fees goes to a later month only to finish what the payment's rent began"
    with scenarios {
  (amount, march_lacks, fee_owed): (Amount, Money, Money) =
    each((1_000, 0, 50), (1_050, 0, 0), (500, 550, 0))
  play(() => {
    statement = shown(having_paid([sent(2_000, "01-10"), sent(amount, "02-25", for_fees: 50)]))
    expect statement.months[2].rent_unpaid == march_lacks and statement.balance.fees == fee_owed
    expect statement.balance.owed == march_lacks + fee_owed
  })
}

fn today(amount: Amount, for_fees: ForFees) -> Transfer {
  sent(amount, "03-10", for_fees: for_fees)
}

// In this test and the next, the tenancy starts with February, and both its months are late.
test "paying just what's owed clears it after other payments with fees that day" with scenarios {
  (todays, owed): (List<Transfer>, List<Money>) = each(
    ([today(500, 50), today(600, 100)], [600, 0]),
    ([today(600, 100), today(500, 50)], [500, 0]),
    ([today(300, 20), today(40, 40), today(760, 100)], [800, 760, 0]),
    ([today(760, 100), today(40, 40), today(300, 20)], [340, 300, 0]),
  )

  play(() => {
    id = having_paid([sent(1_000, "03-07")], today: "03-10", first_due: "02-01")
    for i, transfer in todays {
      record(id, transfer)
      expect owed_and_ahead(id) == (owed[i], 0)
    }
  })
}

test "two amounts for fees on one day aren't added up to finish a later month" with scenarios {
  play(() => {
    id = having_paid([sent(2_000, "03-07")], today: "03-10", first_due: "02-01")
    record(id, today(960, 50))
    expect owed_and_ahead(id) == (50, 910)
    record(id, today(50, 50))
    expect owed_and_ahead(id) == (0, 910)
  })
}
