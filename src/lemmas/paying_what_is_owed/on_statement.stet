// Paying the balance that a statement shows clears it.
part of reckoning

// A payment today of just what's owed, with the unpaid fees and charges as its figure, leaves
// nothing owed, whatever else arrived today.
pub proof fn paying_the_balance_clears_it(
  before: RentBook,
  after: RentBook,
  number: Int,
  today: Date,
) {
  require is_newly_confirmed(before, after, number), is_all_in(before, today)
  require every charge in before.tenancy.charges {
    charge.billed() == 0 or charge.added_on <= today
  }

  claim if reckon(before, today) returns was
      and reckon(after, today) returns now
      and counted_as(after, [:confirmed], number) is some(paying)
      and paying.arrived_on == today
      and paying.amount == balance(before, was, today).owed
      and (paying.for_fees else 0)
        == balance(before, was, today).fees + balance(before, was, today).charges {
    balance(after, now, today).owed == 0
  }

  (fewer, more) = (receipts(before, [:confirmed]), receipts(after, [:confirmed]))

  // Without this, the proof takes a long search.
  prove ledger.have_arrived(fewer, today)
  if counted_as(after, [:confirmed], number) is some(transfer) and transfer.arrived_on == today {
    (bills, charges) = (before.tenancy.bills(today), before.tenancy.billed_charges())
    added = transfer.receipt(number)
    one_receipt_is_added(before, after, added)
    ledger.paying_what_is_owed_clears_it(bills, charges, fewer, added, more, today)
    charge_lines_add_up(
      reckon(before, today).charges,
      before.tenancy,
      ledger.settle(bills, charges, fewer, today).charge_parts,
    )
    charge_lines_add_up(
      reckon(after, today).charges,
      after.tenancy,
      ledger.settle(bills, charges, more, today).charge_parts,
    )
    lines_show_all_that_is_owed(
      reckon(before, today).months,
      ledger.settle(bills, charges, fewer, today).months,
      today,
    )
    lines_show_all_that_is_owed(
      reckon(after, today).months,
      ledger.settle(bills, charges, more, today).months,
      today,
    )
  }
}
