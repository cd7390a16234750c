// What a statement has to show of a rent book.
part of reckoning

// What a payment counts as: its latest entry's transfer, while that has one of these statuses.
spec fn counted_as(book: RentBook, statuses: [Status], number: Int) -> Transfer? {
  latest = (try book.payments.get(number)).latest
  if statuses.has(latest.status) { latest.transfer } else { none }
}

spec fn total_counted(book: RentBook, statuses: [Status]) -> Money {
  book.payments.values()
    .sum(it => if statuses.has(it.latest.status) { it.latest.transfer.amount } else { 0 })
}

spec fn is_receipt(book: RentBook, statuses: [Status], receipt: Receipt) -> Bool {
  counted_as(book, statuses, receipt.number) is some(transfer)
    and receipt.amount == transfer.amount
    and receipt.arrived_on == transfer.arrived_on
    and receipt.for_fees == (transfer.for_fees else 0)
}

// The lines are the ledger's months in order, and leave out only those with nothing to show.
spec fn shows_all(lines: [MonthLine], settled: [Month], today: Date) -> Bool {
  lines.size <= settled.size
    and (every i, shown in lines { shows(shown, settled[i]) })
    and every i in lines.size..settled.size {
      settled[i].bill.due > today and settled[i].rent_parts.is_empty() and settled[i].fee == 0
    }
}

spec fn shows(shown: MonthLine, month: Month) -> Bool {
  shown.bill == month.bill
    and shown.shortfall == month.shortfall
    and shown.fee == month.fee
    and identical(shown.rent_parts, month.rent_parts)
    and identical(shown.fee_parts, month.fee_parts)
}

// What a tenant can check from one line alone.
spec fn adds_up(shown: MonthLine, today: Date) -> Bool {
  MonthLine { bill, rent_parts, rent_unpaid, shortfall, fee, fee_parts, fee_unpaid, .. } = shown
  in_time = ledger.worth_by(rent_parts, bill.deadline)
  shown.month == bill.month
    and 0 <= rent_unpaid
    and rent_unpaid == bill.rent - worth(rent_parts)
    and shortfall == (if today > bill.deadline { bill.rent - in_time } else { 0 })
    and fee == (if shortfall > 0 { bill.late_fee } else { 0 })
    and 0 <= fee_unpaid
    and fee_unpaid == fee - worth(fee_parts)
    and match shown.standing {
      :upcoming => rent_unpaid > 0 and today < bill.due
      :in_grace => rent_unpaid > 0 and bill.due <= today <= bill.deadline
      :overdue => rent_unpaid > 0 and today > bill.deadline
      :paid_late => rent_unpaid == 0 and shortfall > 0
      :on_time => rent_unpaid == 0 and shortfall == 0
    }
}

// The lines are what the ledger makes of the tenancy's bills and its confirmed payments.
pub spec fn are_months_of(book: RentBook, lines: [MonthLine], today: Date) -> Bool {
  shows_all(
    lines,
    ledger.settle(book.tenancy.bills(today), receipts(book, [:confirmed]), today),
    today,
  )
    and every i, shown in lines {
      book.tenancy.is_bill(i, shown.bill) and adds_up(shown, today)
    }
}
