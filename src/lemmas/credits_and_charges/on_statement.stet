// No credit, cancellation or new charge leaves a statement's month shorter, or adds a fee.
part of reckoning

// `after` is what `credits.give` saves.
pub proof fn a_credit_harms_no_month(
  before: RentBook,
  after: RentBook,
  credit: Credit,
  today: Date,
) {
  spec (was, now) = (before.tenancy, after.tenancy)

  require identical(before.payments, after.payments), now.adds_credit(was, credit)
  require was.has_room_for(credit.month, credit.amount, today)

  claim if reckon(before, today) returns old_lines and reckon(after, today) returns lines {
    is_no_worse(lines.months, old_lines.months)
  }

  if was.bills(today) returns bills and now.bills(today) returns eased {
    (at, charges) = (was.first_month().months_until(credit.month), was.billed_charges())
    confirmed = receipts(before, [:confirmed])
    tenancy.a_credit_lowers_one_bill(was, now, credit, today)
    lines_are_no_worse(after, before, today)
    prove identical(receipts(after, [:confirmed]), confirmed)
      and identical(now.billed_charges(), charges)
    ledger.asking_less_harms_no_month(
      eased, bills, at, credit.amount, charges, charges, confirmed, today,
    )
  }
}

// `after` is what `charges.cancel` saves.
pub proof fn cancelling_harms_no_month(
  before: RentBook,
  after: RentBook,
  number: Int,
  cancellation: Cancellation,
  today: Date,
) {
  spec (was, now) = (before.tenancy, after.tenancy)

  require identical(before.payments, after.payments), now.cancels(was, number, cancellation)

  claim if reckon(before, today) returns old_lines and reckon(after, today) returns lines {
    is_no_worse(lines.months, old_lines.months)
  }

  if was.bills(today) returns bills and now.bills(today) returns same and bills.size > 0 {
    confirmed = receipts(before, [:confirmed])
    tenancy.bills_go_by_terms(was, now, today)
    lines_are_no_worse(after, before, today)
    prove identical(receipts(after, [:confirmed]), confirmed)
    ledger.asking_less_harms_no_month(
      same,
      bills,
      0,
      0,
      now.billed_charges(),
      was.billed_charges(),
      confirmed,
      today,
    )
  }
}

// `after` is what `charges.add` saves. That day, no month is better or worse off for it.
pub proof fn a_charge_changes_no_month(before: RentBook, after: RentBook, charge: Charge) {
  spec (was, now, today) = (before.tenancy, after.tenancy, charge.added_on)

  require identical(before.payments, after.payments), now.adds_charge(was, charge)

  claim if reckon(before, today) returns old_lines and reckon(after, today) returns lines {
    is_no_worse(lines.months, old_lines.months) and is_no_worse(old_lines.months, lines.months)
  }

  if was.bills(today) returns bills and now.bills(today) returns same {
    (confirmed, more) = (receipts(before, [:confirmed]), now.billed_charges())
    lines_are_no_worse(after, before, today)
    lines_are_no_worse(before, after, today)
    prove identical(receipts(after, [:confirmed]), confirmed) and identical(same, bills)
    ledger.a_new_charge_changes_no_month(
      bills,
      was.billed_charges(),
      more[more.size - 1],
      more,
      confirmed,
    )
  }
}
