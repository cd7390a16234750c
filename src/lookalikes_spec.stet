// What the claims about lookalikes are written in.
part of lookalikes

pub spec fn has_lookalike(book: RentBook, candidate: Candidate) -> Bool {
  any number, payment in book.payments { may_be_same_money(book, candidate, number, payment) }
}

// The payment with this number is to be confirmed as `transfer`.
pub spec fn has_lookalike_on_confirming(book: RentBook, number: Int, transfer: Transfer) -> Bool {
  book.payments.get(number) is some(payment)
    and has_lookalike(book, Candidate { transfer, number, moved_from: payment.moved_from })
}

// The payment is to be moved to this book from another.
pub spec fn has_lookalike_on_moving(book: RentBook, payment: Payment) -> Bool {
  Payment { latest, moved_from, .. } = payment
  has_lookalike(book, Candidate { transfer: latest.transfer, moved_from })
}

// It's another payment, which has at some time been said to be this money. It's confirmed or has
// moved away, or else it's waiting and the candidate isn't on the statement yet.
spec fn may_be_same_money(
  book: RentBook,
  candidate: Candidate,
  number: Int,
  payment: Payment,
) -> Bool {
  status = payment.latest.status
  candidate.number != number
    and (every id in candidate.moved_from { id.tenancy_id != book.id or id.number != number })
    and (status is :confirmed | :moved or (status is :reported and candidate.number is none))
    and (rent_book.has_stood_as(payment, candidate.transfer)
      or book.stood_elsewhere_as(payment.moved_from, candidate.transfer))
}
