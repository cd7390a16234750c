// What the claims about a rent book are written in.
part of rent_book

pub spec fn RentBook.stood_elsewhere_as(self, ids: [PaymentId], transfer: Transfer) -> Bool {
  any id in ids {
    @elsewhere.get(id) is some(stay) and has_stood_as(stay.payment, transfer)
  }
}

// Some entry in its history says that it was this money, or much like it.
pub spec fn has_stood_as(payment: Payment, transfer: Transfer) -> Bool {
  any entry in payment.earlier + [payment.latest] { is_like(entry, transfer) }
}

spec fn is_like(entry: Entry, transfer: Transfer) -> Bool {
  entry.transfer.amount == transfer.amount
    and -5 <= time.days_between(entry.transfer.arrived_on, transfer.arrived_on) <= 5
}
