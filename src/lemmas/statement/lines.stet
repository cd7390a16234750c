// A statement's lines show all that the ledger found.
part of reckoning

// ## The months

spec fn is_consistent(month: Month, today: Date) -> Bool {
  Month { bill, shortfall, fee, rent_parts, fee_parts } = month
  in_time = ledger.worth_by(rent_parts, bill.deadline)
  bill.due <= bill.deadline
    and worth(rent_parts) <= bill.rent
    and worth(fee_parts) <= fee
    and shortfall == (if today > bill.deadline { bill.rent - in_time } else { 0 })
    and fee == if shortfall > 0 { bill.late_fee } else { 0 }
}

spec fn are_paid_oldest_first(settled: [Month]) -> Bool {
  every i, month in settled {
    every older in 0..i {
      settled[older].bill.due < month.bill.due
        and (worth(settled[older].rent_parts) == settled[older].bill.rent
          or month.rent_parts.is_empty())
    }
  }
}

spec fn has_room(month: Month) -> Bool {
  worth(month.rent_parts) < month.bill.rent or worth(month.fee_parts) < month.fee
}

proof fn lines_show_all_the_money(lines: [MonthLine], settled: [Month], today: Date) {
  require shows_all(lines, settled, today),
    every month in settled { worth(month.fee_parts) <= month.fee }
  claim lines.sum(paid_toward)
    == settled.sum(month => worth(month.rent_parts) + worth(month.fee_parts))
  claim every number: Int {
    shown_from(lines, number)
      <= settled.sum(it => worth_from(it.rent_parts, number))
        + settled.sum(it => worth_from(it.fee_parts, number))
  }

  if settled.size > 0 {
    last = settled.size - 1
    lines_show_all_the_money(lines[..min(lines.size, last)], settled[..last], today)
  }
}

proof fn unpaid_months_have_room(settled: [Month], bills: [Bill]) {
  require settled.size == bills.size
  require every i, month in settled {
    month.bill == bills[i]
      and worth(month.rent_parts) <= month.bill.rent
      and worth(month.fee_parts) <= month.fee
  }

  spec room = ledger.billed(bills)
    + settled.sum(month => month.fee)
    - settled.sum(month => worth(month.rent_parts) + worth(month.fee_parts))
  claim if settled.any(has_room) { room > 0 } else { room == 0 }

  if bills.size > 0 {
    unpaid_months_have_room(settled[..bills.size - 1], bills[..bills.size - 1])
  }
}

proof fn lines_show_all_that_is_owed(lines: [MonthLine], settled: [Month], today: Date) {
  require shows_all(lines, settled, today), every shown in lines { adds_up(shown, today) }
  require every month in settled { worth(month.fee_parts) <= month.fee }
  claim lines.sum(it => if it.bill.due <= today { it.rent_unpaid } else { 0 })
    == ledger.rent_owed(settled, today)
  claim lines.sum(it => it.fee_unpaid) == ledger.fees_owed(settled)

  if settled.size > 0 {
    last = settled.size - 1
    lines_show_all_that_is_owed(lines[..min(lines.size, last)], settled[..last], today)
  }
}

// The lines show what the ledger found, and a month that they leave out isn't short.
proof fn lines_are_no_worse(now: RentBook, was: RentBook, today: Date) {
  claim if reckon(was, today) returns old_lines
      and reckon(now, today) returns lines
      and ledger.settle(
        was.tenancy.bills(today),
        was.tenancy.billed_charges(),
        receipts(was, [:confirmed]),
        today,
      ) returns before
      and ledger.settle(
        now.tenancy.bills(today),
        now.tenancy.billed_charges(),
        receipts(now, [:confirmed]),
        today,
      ) returns after
      and after.is_no_worse_than(before) {
    is_no_worse(lines.months, old_lines.months)
  }
}

// ## The charges

proof fn charge_lines_add_up(lines: [ChargeLine], tenancy: Tenancy, paid: [List<Part>]) {
  spec unpaid = lines.sum(it => it.unpaid)

  require list_charges(lines, tenancy.charges), show_parts(lines, paid)

  claim lines.sum(it => worth(it.parts)) == paid.sum(parts => worth(parts))
  claim every number: Int {
    lines.sum(it => worth_from(it.parts, number)) == paid.sum(parts => worth_from(parts, number))
  }

  claim unpaid == ledger.charged(tenancy.billed_charges()) - paid.sum(parts => worth(parts))
  claim if lines.any(it => it.unpaid > 0) { unpaid > 0 } else { unpaid == 0 }
}
