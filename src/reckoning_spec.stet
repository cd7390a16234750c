// What a statement has to show of a rent book.
part of reckoning

// What a payment counts as: its latest entry's transfer, while that has one of these statuses.
pub spec fn counted_as(book: RentBook, statuses: [Status], number: Int) -> Transfer? {
  latest = (try book.payments.get(number)).latest
  if statuses.has(latest.status) { latest.transfer } else { none }
}

spec fn total_counted(book: RentBook, statuses: [Status]) -> Money {
  book.payments.values()
    .sum(it => if statuses.has(it.latest.status) { it.latest.transfer.amount } else { 0 })
}

spec fn is_receipt(book: RentBook, statuses: [Status], receipt: Receipt) -> Bool {
  counted_as(book, statuses, receipt.number) is some(transfer)
    and receipt.amount == transfer.amount
    and receipt.arrived_on == transfer.arrived_on
    and receipt.for_fees == (transfer.for_fees else 0)
}

// The two books differ in one payment, which is confirmed only in the second.
spec fn is_newly_confirmed(before: RentBook, after: RentBook, number: Int) -> Bool {
  identical(before.tenancy, after.tenancy)
    and counted_as(before, [:confirmed], number) is none
    and counted_as(after, [:confirmed], number) is not none
    and every other: Int {
      other == number or identical(before.payments.get(other), after.payments.get(other))
    }
}

// The lines are the ledger's months in order, and leave out only those with nothing to show.
spec fn shows_all(lines: [MonthLine], settled: [Month], today: Date) -> Bool {
  lines.size <= settled.size
    and (every i, shown in lines { shows(shown, settled[i]) })
    and every i in lines.size..settled.size {
      settled[i].bill.due > today and settled[i].rent_parts.is_empty() and settled[i].fee == 0
    }
}

spec fn shows(shown: MonthLine, month: Month) -> Bool {
  shown.bill == month.bill
    and shown.shortfall == month.shortfall
    and shown.fee == month.fee
    and identical(shown.rent_parts, month.rent_parts)
    and identical(shown.fee_parts, month.fee_parts)
}

// What a tenant can check from one line alone.
spec fn adds_up(shown: MonthLine, today: Date) -> Bool {
  MonthLine { bill, rent_parts, rent_unpaid, shortfall, fee, fee_parts, fee_unpaid, .. } = shown
  in_time = ledger.worth_by(rent_parts, bill.deadline)
  shown.month == bill.month
    and bill.due <= bill.deadline
    and 0 <= rent_unpaid
    and rent_unpaid == bill.rent - worth(rent_parts)
    and shortfall == (if today > bill.deadline { bill.rent - in_time } else { 0 })
    and fee == (if shortfall > 0 { bill.late_fee } else { 0 })
    and 0 <= fee_unpaid
    and fee_unpaid == fee - worth(fee_parts)
    and match shown.standing {
      :upcoming => rent_unpaid > 0 and today < bill.due
      :in_grace => rent_unpaid > 0 and bill.due <= today <= bill.deadline
      :overdue => rent_unpaid > 0 and today > bill.deadline
      :paid_late => rent_unpaid == 0 and shortfall > 0
      :on_time => rent_unpaid == 0 and shortfall == 0
    }
}

// The lines are what the ledger makes of the tenancy's bills and its confirmed payments.
pub spec fn are_months_of(book: RentBook, lines: [MonthLine], today: Date) -> Bool {
  settled = ledger.settle(
    book.tenancy.bills(today),
    book.tenancy.billed_charges(),
    receipts(book, [:confirmed]),
    today,
  ).months
  shows_all(lines, settled, today) and every i, shown in lines {
    book.tenancy.is_bill(i, shown.bill) and adds_up(shown, today)
  }
}

// Each charge is listed as it's saved, and is owed less its parts. A cancelled one has no parts.
pub spec fn list_charges(lines: [ChargeLine], charges: [Charge]) -> Bool {
  lines.size == charges.size and every i, shown in lines {
    shown.number == i + 1
      and identical(shown.charge, charges[i])
      and 0 <= shown.unpaid
      and shown.unpaid == charges[i].billed() - worth(shown.parts)
  }
}

// Each charge has the payments that the ledger gives it.
pub spec fn are_charges_covered(book: RentBook, lines: [ChargeLine], today: Date) -> Bool {
  (bills, charges) = (book.tenancy.bills(today), book.tenancy.billed_charges())
  show_parts(lines, ledger.settle(bills, charges, receipts(book, [:confirmed]), today).charge_parts)
}

spec fn show_parts(lines: [ChargeLine], paid: [List<Part>]) -> Bool {
  lines.size == paid.size and every i, shown in lines { identical(shown.parts, paid[i]) }
}

// The lines go as far as the first month that isn't due and has rent to pay, if there is one.
pub spec fn reach_next_rent(book: RentBook, lines: [MonthLine], today: Date) -> Bool {
  lines.size == book.tenancy.months_billed(today)
    or any shown in lines { shown.bill.due > today and shown.rent_unpaid > 0 }
}

// No month is shorter than it was, or has more of a fee. One that wasn't shown had neither.
spec fn is_no_worse(lines: [MonthLine], before: [MonthLine]) -> Bool {
  every i, shown in lines {
    shown.shortfall <= (before.get(i)?.shortfall else 0)
      and shown.fee <= (before.get(i)?.fee else 0)
  }
}

pub spec fn is_oldest_paid_first(lines: [MonthLine]) -> Bool {
  every older in lines {
    every newer in lines {
      if older.bill.due < newer.bill.due and older.rent_unpaid > 0 { worth(newer.rent_parts) == 0 }
    }
  }
}

spec fn paid_toward(shown: MonthLine) -> Money {
  claim result >= 0

  worth(shown.rent_parts) + worth(shown.fee_parts)
}

spec fn shown_from(lines: [MonthLine], number: Int) -> Money {
  lines.sum(it => worth_from(it.rent_parts, number) + worth_from(it.fee_parts, number))
}

// The server keeps this true, unless its clock is set back.
spec fn is_all_in(book: RentBook, today: Date) -> Bool {
  every _, payment in book.payments {
    payment.latest.status is not :confirmed or payment.latest.transfer.arrived_on <= today
  }
}

// The lines show no more of a payment than is confirmed, and all the money while anything's unpaid.
pub spec fn account_for(book: RentBook, lines: Lines, today: Date) -> Bool {
  Lines { months, charges } = lines
  is_any_unpaid =
    months.any(it => it.rent_unpaid > 0 or it.fee_unpaid > 0) or charges.any(it => it.unpaid > 0)
  used = months.sum(paid_toward) + charges.sum(it => worth(it.parts))
  unused = total_counted(book, [:confirmed]) - used
  (every number: Int {
    shown_from(months, number) + charges.sum(it => worth_from(it.parts, number))
      <= (counted_as(book, [:confirmed], number)?.amount else 0)
  }) and if is_any_unpaid and is_all_in(book, today) { unused == 0 } else { unused >= 0 }
}

pub spec fn rent_and_fees(months: [MonthLine], today: Date) -> Money {
  months.sum(it => it.fee + if it.bill.due <= today { it.bill.rent } else { 0 })
}

// The rent that's due after credits, plus fees and uncancelled charges, less confirmed payments.
pub spec fn net_owed(book: RentBook, months: [MonthLine], today: Date) -> Money {
  rent_and_fees(months, today)
    + book.tenancy.charges.sum(it => it.billed())
    - total_counted(book, [:confirmed])
}

// That's what's owed, less what's paid ahead. Nobody is asked for rent while money is held ahead.
pub spec fn Balance.sums_up(self, book: RentBook, lines: Lines, today: Date) -> Bool {
  months = lines.months
  @owed - @ahead == net_owed(book, months, today)
    and @owed == @rent + @fees + @charges
    and @rent == months.sum(it => if it.bill.due <= today { it.rent_unpaid } else { 0 })
    and @overdue_rent == months.sum(it => if it.bill.deadline < today { it.rent_unpaid } else { 0 })
    and @fees == months.sum(it => it.fee_unpaid)
    and @charges == lines.charges.sum(it => it.unpaid)
    and @ahead >= 0
    and (@rent == 0 or @ahead == 0 or not is_all_in(book, today))
}
