// What credits and charges do to a tenancy's bills.
part of tenancy

// Credits and charges change nothing about a bill but its rent, and that only by its own credits.
pub proof fn bills_go_by_terms(was: Tenancy, now: Tenancy, today: Date) {
  require identical(now, Tenancy { ..was, credits: now.credits, charges: now.charges })
  claim if was.bills(today) returns before and now.bills(today) returns after {
    after.size == before.size and every i, bill in after {
      bill == Bill { ..before[i], rent: bill.rent }
        and bill.rent == max(
          0,
          was.agreed(bill.month, was.changes.size).rent - credited_in(now.credits, bill.month),
        )
    }
  }
}

pub proof fn a_credit_lowers_one_bill(was: Tenancy, now: Tenancy, credit: Credit, today: Date) {
  spec at = was.first_month().months_until(credit.month)

  require now.adds_credit(was, credit), was.has_room_for(credit.month, credit.amount, today)

  claim if was.bills(today) returns before and now.bills(today) returns after {
    ledger.is_lowered(after, before, at, credit.amount)
  }

  bills_go_by_terms(was, now, today)
}
