// Confirming a new payment adds no fee to a statement.
part of reckoning

pub proof fn confirming_adds_no_fee(before: RentBook, after: RentBook, number: Int, today: Date) {
  require is_newly_confirmed(before, after, number)
  claim if reckon(before, today) returns was and reckon(after, today) returns now {
    every i, shown in now.months { shown.fee <= (was.months.get(i)?.fee else 0) }
  }

  (fewer, more) = (receipts(before, [:confirmed]), receipts(after, [:confirmed]))
  if counted_as(after, [:confirmed], number) is some(transfer) {
    added = transfer.receipt(number)
    one_receipt_is_added(before, after, added)
    lines_are_no_worse(after, before, today)
    ledger.a_new_payment_adds_no_fee(
      before.tenancy.bills(today),
      before.tenancy.billed_charges(),
      fewer,
      added,
      more,
      today,
    )
  }
}

proof fn one_receipt_is_added(before: RentBook, after: RentBook, added: Receipt) {
  spec (fewer, more) = (receipts(before, [:confirmed]), receipts(after, [:confirmed]))

  require is_newly_confirmed(before, after, added.number), is_receipt(after, [:confirmed], added)

  claim is_permutation(more, fewer + [added])

  prove more.has(added)
  same_receipts_are_a_permutation(more, fewer + [added])
}

proof fn same_receipts_are_a_permutation(a: [Receipt], b: [Receipt]) {
  require a.all_distinct(it => it.number), b.all_distinct(it => it.number)
  require a.all(it => b.has(it)), b.all(it => a.has(it))
  claim is_permutation(a, b)
}
