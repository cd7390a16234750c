// What the statement's proofs need along the way.
part of reckoning

spec fn is_consistent(month: Month, today: Date) -> Bool {
  Month { bill, shortfall, fee, rent_parts, fee_parts } = month
  in_time = ledger.worth_by(rent_parts, bill.deadline)
  bill.due <= bill.deadline
    and worth(rent_parts) <= bill.rent
    and worth(fee_parts) <= fee
    and shortfall == (if today > bill.deadline { bill.rent - in_time } else { 0 })
    and fee == if shortfall > 0 { bill.late_fee } else { 0 }
}

spec fn are_paid_in_turn(settled: [Month]) -> Bool {
  every i, month in settled {
    every older in 0..i {
      settled[older].bill.due < month.bill.due
        and (worth(settled[older].rent_parts) == settled[older].bill.rent
          or month.rent_parts.is_empty())
    }
  }
}

spec fn has_room(month: Month) -> Bool {
  worth(month.rent_parts) < month.bill.rent or worth(month.fee_parts) < month.fee
}

proof fn lines_show_all_the_money(lines: [MonthLine], settled: [Month], today: Date) {
  require shows_all(lines, settled, today),
    every month in settled { worth(month.fee_parts) <= month.fee }
  claim lines.sum(paid_toward)
    == settled.sum(month => worth(month.rent_parts) + worth(month.fee_parts))
  claim every number: Int {
    shown_from(lines, number)
      <= settled.sum(it => worth_from(it.rent_parts, number))
        + settled.sum(it => worth_from(it.fee_parts, number))
  }

  if settled.size > 0 {
    last = settled.size - 1
    lines_show_all_the_money(lines[..min(lines.size, last)], settled[..last], today)
  }
}

proof fn unpaid_months_have_room(settled: [Month], bills: [Bill]) {
  require settled.size == bills.size
  require every i, month in settled {
    month.bill == bills[i]
      and worth(month.rent_parts) <= month.bill.rent
      and worth(month.fee_parts) <= month.fee
  }

  spec room = ledger.billed(bills)
    + settled.sum(month => month.fee)
    - settled.sum(month => worth(month.rent_parts) + worth(month.fee_parts))
  claim if settled.any(has_room) { room > 0 } else { room == 0 }

  if bills.size > 0 {
    unpaid_months_have_room(settled[..bills.size - 1], bills[..bills.size - 1])
  }
}

proof fn only_due_months_are_charged(lines: [MonthLine], today: Date) {
  require every shown in lines { adds_up(shown, today) }

  spec due = lines.filter(it => it.bill.due <= today)
  claim due.sum(it => it.rent_unpaid)
    == lines.sum(it => if it.bill.due <= today { it.rent_unpaid } else { 0 })
  claim due.sum(it => it.fee_unpaid) == lines.sum(it => it.fee_unpaid)
  claim due.sum(it => it.rent_unpaid) + due.sum(it => it.fee_unpaid) + due.sum(paid_toward)
    == lines.sum(it => it.fee + if it.bill.due <= today { it.bill.rent } else { 0 })
  claim due.filter(it => it.standing is :overdue).sum(it => it.rent_unpaid)
    == lines.sum(it => if it.bill.deadline < today { it.rent_unpaid } else { 0 })

  if lines.size > 0 { only_due_months_are_charged(lines[..lines.size - 1], today) }
}

proof fn the_rest_is_paid_ahead(lines: [MonthLine], today: Date) {
  spec due = lines.filter(it => it.bill.due <= today)
  claim due.sum(paid_toward) <= lines.sum(paid_toward)
  claim if lines.all(it => it.bill.due <= today or paid_toward(it) == 0) {
    due.sum(paid_toward) == lines.sum(paid_toward)
  }

  claim due.sum(it => it.rent_unpaid) <= 0
    or lines.any(it => it.bill.due <= today and it.rent_unpaid > 0)
}

proof fn same_receipts_are_a_permutation(a: [Receipt], b: [Receipt]) {
  require a.all_distinct(it => it.number), b.all_distinct(it => it.number)
  require a.all(it => b.has(it)), b.all(it => a.has(it))
  claim is_permutation(a, b)
}

proof fn one_receipt_is_added(before: RentBook, after: RentBook, added: Receipt) {
  spec (fewer, more) = (receipts(before, [:confirmed]), receipts(after, [:confirmed]))

  require is_newly_confirmed(before, after, added.number), is_receipt(after, [:confirmed], added)

  claim is_permutation(more, fewer + [added])

  prove more.has(added)
  same_receipts_are_a_permutation(more, fewer + [added])
}

proof fn lines_show_all_that_is_owed(lines: [MonthLine], settled: [Month], today: Date) {
  require shows_all(lines, settled, today), every shown in lines { adds_up(shown, today) }
  require every month in settled { worth(month.fee_parts) <= month.fee }
  claim lines.sum(it => if it.bill.due <= today { it.rent_unpaid } else { 0 })
    == ledger.rent_owed(settled, today)
  claim lines.sum(it => it.fee_unpaid) == ledger.fees_owed(settled)

  if settled.size > 0 {
    last = settled.size - 1
    lines_show_all_that_is_owed(lines[..min(lines.size, last)], settled[..last], today)
  }
}

proof fn charges_are_paid_or_unpaid(lines: [ChargeLine], charges: [Charge]) {
  require list_charges(lines, charges)
  claim lines.sum(it => it.unpaid) + lines.sum(it => worth(it.parts))
    == charges.sum(it => it.billed())

  if lines.size > 0 {
    charges_are_paid_or_unpaid(lines[..lines.size - 1], charges[..lines.size - 1])
  }
}

proof fn charge_lines_add_up(lines: [ChargeLine], tenancy: Tenancy, paid: [List<Part>]) {
  spec unpaid = lines.sum(it => it.unpaid)

  require list_charges(lines, tenancy.charges), show_parts(lines, paid)

  claim lines.sum(it => worth(it.parts)) == paid.sum(parts => worth(parts))
  claim every number: Int {
    lines.sum(it => worth_from(it.parts, number)) == paid.sum(parts => worth_from(parts, number))
  }

  claim unpaid == ledger.debited(tenancy.debits()) - paid.sum(parts => worth(parts))
  claim if lines.any(it => it.unpaid > 0) { unpaid > 0 } else { unpaid == 0 }
}

// The lines show what the ledger found, and a month that they leave out isn't short.
proof fn lines_are_no_worse(now: RentBook, was: RentBook, today: Date) {
  claim if reckon(was, today) returns old_lines
      and reckon(now, today) returns lines
      and ledger.settle(
        was.tenancy.bills(today),
        was.tenancy.debits(),
        receipts(was, [:confirmed]),
        today,
      ) returns before
      and ledger.settle(
        now.tenancy.bills(today),
        now.tenancy.debits(),
        receipts(now, [:confirmed]),
        today,
      ) returns after
      and after.is_no_worse_than(before) {
    is_no_worse(lines.months, old_lines.months)
  }
}
