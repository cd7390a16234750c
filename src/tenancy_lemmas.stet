// What credits and charges do to a tenancy's bills.
part of tenancy

// Credits and charges change nothing about a bill but its rent, and that only by its own credits.
pub proof fn bills_go_by_terms(was: Tenancy, now: Tenancy, today: Date) {
  require identical(now, Tenancy { ..was, credits: now.credits, charges: now.charges })
  claim if was.bills(today) returns before and now.bills(today) returns after {
    after.size == before.size and every i, bill in after {
      bill == Bill { ..before[i], rent: bill.rent }
        and bill.rent == max(
          0,
          was.agreed(bill.month, was.changes.size).rent - credited_in(now.credits, bill.month),
        )
    }
  }

  prove every month: YearMonth {
    now.agreed(month, now.changes.size) == was.agreed(month, was.changes.size)
  } by {
    terms_are_the_same(was, now, month, was.changes.size)
  }
}

proof fn terms_are_the_same(was: Tenancy, now: Tenancy, month: YearMonth, count: Int) {
  require identical(now.first_terms, was.first_terms), identical(now.changes, was.changes)
  claim now.agreed(month, count) == was.agreed(month, count)

  if count > 0 { terms_are_the_same(was, now, month, count - 1) }
}

pub proof fn a_credit_lowers_one_bill(was: Tenancy, now: Tenancy, credit: Credit, today: Date) {
  spec at = was.first_month().months_until(credit.month)

  require now.adds_credit(was, credit), was.has_room_for(credit.month, credit.amount, today)

  claim if was.bills(today) returns before and now.bills(today) returns after {
    ledger.is_lowered(after, before, at, credit.amount)
  }

  bills_go_by_terms(was, now, today)
  prove every month: YearMonth {
    credited_in(now.credits, month)
      == credited_in(was.credits, month) + if month == credit.month { credit.amount } else { 0 }
  }

  if was.bills(today) returns before {
    prove every i, bill in before { (bill.month == credit.month) == (i == at) }
  }
}
