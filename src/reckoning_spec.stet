// What a statement has to show of a rent book.
part of reckoning

// What a payment counts as: its latest entry's transfer, while that has one of these statuses.
spec fn counted_as(book: RentBook, statuses: [Status], number: Int) -> Transfer? {
  latest = (try book.payments.get(number)).latest
  if statuses.has(latest.status) { latest.transfer } else { none }
}

spec fn total_counted(book: RentBook, statuses: [Status]) -> Money {
  book.payments.values()
    .sum(it => if statuses.has(it.latest.status) { it.latest.transfer.amount } else { 0 })
}

spec fn is_receipt(book: RentBook, statuses: [Status], receipt: Receipt) -> Bool {
  counted_as(book, statuses, receipt.number) is some(transfer)
    and receipt.amount == transfer.amount
    and receipt.arrived_on == transfer.arrived_on
    and receipt.for_fees == (transfer.for_fees else 0)
}
