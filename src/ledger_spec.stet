// The sums that the ledger's claims are written in. The code has its own, so that one slip can't
// change both.
part of ledger

pub spec fn billed(bills: [Bill]) -> Money { bills.sum(bill => bill.rent) }

pub spec fn charged(charges: [BilledCharge]) -> Money { charges.sum(it => it.amount) }

spec fn charged_by(charges: [BilledCharge], day: Date) -> Money {
  charges.sum(it => if it.added_on <= day { it.amount } else { 0 })
}

pub spec fn sent(receipts: [Receipt]) -> Money { receipts.sum(it => it.amount) }

spec fn sent_by(receipts: [Receipt], day: Date) -> Money {
  receipts.sum(it => if it.arrived_on <= day { it.amount } else { 0 })
}

pub spec fn sent_from(receipts: [Receipt], number: Int) -> Money {
  receipts.sum(it => if it.number == number { it.amount } else { 0 })
}

pub spec fn have_arrived(receipts: [Receipt], day: Date) -> Bool {
  every receipt in receipts { receipt.arrived_on <= day }
}

spec fn sent_as_rent(receipts: [Receipt]) -> Money { receipts.sum(it => it.amount - it.for_fees) }

spec fn sent_as_rent_by(receipts: [Receipt], day: Date) -> Money {
  receipts.sum(it => if it.arrived_on <= day { it.amount - it.for_fees } else { 0 })
}

spec fn said_for_fees(receipts: [Receipt], number: Int) -> Money {
  receipts.sum(it => if it.number == number { it.for_fees } else { 0 })
}

pub spec fn worth(parts: [Part]) -> Money { parts.sum(part => part.amount) }

pub spec fn worth_by(parts: [Part], day: Date) -> Money {
  parts.sum(part => if part.arrived_on <= day { part.amount } else { 0 })
}

pub spec fn worth_from(parts: [Part], number: Int) -> Money {
  parts.sum(part => if part.number == number { part.amount } else { 0 })
}

pub spec fn Settled.used(self) -> Money {
  @months.sum(month => worth(month.rent_parts) + worth(month.fee_parts))
    + @charge_parts.sum(parts => worth(parts))
}

// How much of one payment has gone to fees and charges.
pub spec fn Settled.to_debts_from(self, number: Int) -> Money {
  @months.sum(month => worth_from(month.fee_parts, number))
    + @charge_parts.sum(parts => worth_from(parts, number))
}

pub spec fn Settled.used_from(self, number: Int) -> Money {
  @months.sum(month => worth_from(month.rent_parts, number)) + @to_debts_from(number)
}

// No month is shorter than it was, or has more of a fee.
pub spec fn Settled.is_no_worse_than(self, before: Settled) -> Bool {
  @months.size == before.months.size and every i, month in @months {
    month.shortfall <= before.months[i].shortfall and month.fee <= before.months[i].fee
  }
}

// Nothing gets any money until all that's older is paid. A fee dates from the day after its
// deadline, and goes before that day's charges. Fees go by their months, unless a later month's
// grace ended first and a charge came between the two.
spec fn Settled.is_oldest_debt_paid_first(self, charges: [BilledCharge]) -> Bool {
  @charge_parts.size == charges.size
    and (every i, month in @months {
      every j, older in @months {
        is_passed =
          charged_by(charges, month.bill.deadline) < charged_by(charges, older.bill.deadline)
        if j < i and not is_passed and worth(month.fee_parts) > 0 {
          worth(older.fee_parts) == older.fee
        }
      }
    })
    and (every i, charge in charges {
      every j, older in charges {
        is_older = older.added_on < charge.added_on or (older.added_on == charge.added_on and j < i)
        if is_older and worth(@charge_parts[i]) > 0 { worth(@charge_parts[j]) == older.amount }
      }
    })
    and every i, charge in charges {
      every month in @months {
        if month.bill.deadline < charge.added_on {
          worth(@charge_parts[i]) == 0 or worth(month.fee_parts) == month.fee
        } else {
          worth(month.fee_parts) == 0 or worth(@charge_parts[i]) == charge.amount
        }
      }
    }
}

pub spec fn rent_owed(months: [Month], today: Date) -> Money {
  months.sum(it => if it.bill.due <= today { it.bill.rent - worth(it.rent_parts) } else { 0 })
}

pub spec fn fees_owed(months: [Month]) -> Money { months.sum(it => it.fee - worth(it.fee_parts)) }

pub spec fn Settled.debts_owed(self, charges: [BilledCharge]) -> Money {
  fees_owed(@months) + charged(charges) - @charge_parts.sum(parts => worth(parts))
}

// The bills differ only in that the rent of one is lower by that much.
pub spec fn is_lowered(eased: [Bill], bills: [Bill], at: Int, by: Money) -> Bool {
  eased.size == bills.size and 0 <= at < bills.size and by >= 0 and every i, bill in eased {
    bill == Bill { ..bills[i], rent: bill.rent }
      and bill.rent == bills[i].rent - if i == at { by } else { 0 }
  }
}

pub spec fn are_no_higher(fewer: [BilledCharge], charges: [BilledCharge]) -> Bool {
  fewer.size == charges.size and every i, charge in fewer {
    charge.added_on == charges[i].added_on and charge.amount <= charges[i].amount
  }
}

pub spec fn are_by_due_date(bills: [Bill]) -> Bool {
  every i, bill in bills {
    every older in 0..i { bills[older].due < bill.due }
  }
}

spec fn are_from(parts: [Part], receipts: [Receipt]) -> Bool {
  every part in parts {
    any receipt in receipts {
      receipt.number == part.number and receipt.arrived_on == part.arrived_on
    }
  }
}

// How much of the first `spent` of the money came from one payment.
spec fn share_of_first(money: [Part], spent: Money, number: Int) -> Money {
  claim result <= worth_from(money, number) and (spent > 0 or result == 0)
  claim if spent >= worth(money) { result == worth_from(money, number) }

  last = money.last() else return 0
  earlier = money[..money.size - 1]
  used = min(last.amount, max(0, spent - worth(earlier)))
  share_of_first(earlier, spent, number) + if last.number == number { used } else { 0 }
}

spec fn has_earliest_money_left(month: Month, bills: [Bill], i: Int, rent_money: [Part]) -> Bool {
  opaque

  0 <= i < bills.size and every number: Int {
    worth_from(month.rent_parts, number)
      == share_of_first(rent_money, billed(bills[..i]) + bills[i].rent, number)
        - share_of_first(rent_money, billed(bills[..i]), number)
  }
}

spec fn has_paid_rent(months: [Month], bills: [Bill], money: Money) -> Bool {
  months.size == bills.size and every i, month in months {
    month.bill == bills[i]
      and worth(month.rent_parts) == min(bills[i].rent, max(0, money - billed(bills[..i])))
  }
}

// How much of a bill's rent was missing when its grace ended.
spec fn missing(bills: [Bill], i: Int, rent_money: [Part], today: Date) -> Money {
  bill = bills.get(i) else return 0
  behind = billed(bills[..i + 1]) - worth_by(rent_money, bill.deadline)
  if today > bill.deadline { min(bill.rent, max(0, behind)) } else { 0 }
}

// The fees that the first `count` bills have drawn by that day.
spec fn fees_drawn(bills: [Bill], count: Int, rent_money: [Part], day: Date) -> Money {
  claim result >= 0

  bill = bills.get(count - 1) else return 0
  fee = if missing(bills, count - 1, rent_money, day) > 0 { bill.late_fee } else { 0 }
  fees_drawn(bills, count - 1, rent_money, day) + fee
}

// The rent that comes before a payment's fees: all that's due by its day, and each later month that
// its own rent has reached and its amount for fees can finish. `money` ends with that payment.
spec fn rent_before_fees(bills: [Bill], money: Money, receipt: Receipt) -> Money {
  claim result >= 0

  bill = bills.first() else return 0
  (own_rent, paid_as_rent) = (receipt.amount - receipt.for_fees, money - receipt.for_fees)
  can_finish = own_rent > 0 and paid_as_rent > 0 and bill.rent - paid_as_rent <= receipt.for_fees
  if bill.due > receipt.arrived_on and not can_finish { return 0 }
  bill.rent + rent_before_fees(bills[1..], money - bill.rent, receipt)
}

// What each payment leaves for rent, taking them in order. Fees and charges get the least of what
// it said, what they're still owed on its day, and what the rent can spare.
spec fn kept_for_rent(bills: [Bill], charges: [BilledCharge], receipts: [Receipt]) -> [Part] {
  claim result.size == receipts.size
  claim every i, part in result { part.arrived_on == receipts[i].arrived_on }

  receipt = receipts.last() else return []
  Receipt { number, arrived_on, amount, for_fees } = receipt
  earlier = receipts[..receipts.size - 1]
  kept = kept_for_rent(bills, charges, earlier)
  drawn = fees_drawn(bills, bills.size, kept, arrived_on) + charged_by(charges, arrived_on)
  unpaid = drawn - (sent(earlier) - worth(kept))
  held = worth(kept) + amount
  spare = held - rent_before_fees(bills, held, receipt)
  kept + [Part { number, arrived_on, amount: amount - max(0, min(for_fees, min(unpaid, spare))) }]
}

// Payments go by their days. Within a day, those that are all for fees come last. Apart from that,
// they go by which has less for fees, and then, if they have any, more rent. Their numbers break
// any tie.
spec fn goes_before(a: Receipt, b: Receipt) -> Bool {
  if a.arrived_on != b.arrived_on { return a.arrived_on < b.arrived_on }
  (a_rent, b_rent) = (a.amount - a.for_fees, b.amount - b.for_fees)
  if (a_rent == 0) != (b_rent == 0) { return b_rent == 0 }
  if a.for_fees != b.for_fees { return a.for_fees < b.for_fees }
  if a.for_fees > 0 and a_rent != b_rent { a_rent > b_rent } else { a.number < b.number }
}

spec fn is_in_order(receipts: [Receipt]) -> Bool {
  every j in 0..receipts.size {
    every i in 0..j { not goes_before(receipts[j], receipts[i]) }
  }
}
