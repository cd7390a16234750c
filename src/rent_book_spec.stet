// What the claims about a rent book are written in.
part of rent_book

// Another payment has moved away or has one of these statuses, and has at some time been said to be
// this money.
pub spec fn RentBook.has_twin(
  self,
  number: Int,
  moved_from: [PaymentId],
  transfer: Transfer,
  among: [Status],
) -> Bool {
  @has_twin_among(number, moved_from, transfer, among)
    or @has_twin_among(number, moved_from, transfer, [:moved])
}

// What this payment left behind when it moved isn't another payment.
spec fn RentBook.has_twin_among(
  self,
  number: Int,
  moved_from: [PaymentId],
  transfer: Transfer,
  among: [Status],
) -> Bool {
  any other, payment in @payments {
    other != number
      and (every id in moved_from { id.tenancy_id != @id or id.number != other })
      and among.has(payment.latest.status)
      and (has_stood_as(payment, transfer) or @stood_elsewhere_as(payment.moved_from, transfer))
  }
}

spec fn RentBook.stood_elsewhere_as(self, ids: [PaymentId], transfer: Transfer) -> Bool {
  any id in ids {
    @elsewhere.get(id) is some(stay) and has_stood_as(stay.payment, transfer)
  }
}

spec fn has_stood_as(payment: Payment, transfer: Transfer) -> Bool {
  any entry in payment.earlier + [payment.latest] { is_like(entry, transfer) }
}

spec fn is_like(entry: Entry, transfer: Transfer) -> Bool {
  entry.transfer.amount == transfer.amount
    and -5 <= time.days_between(entry.transfer.arrived_on, transfer.arrived_on) <= 5
}
