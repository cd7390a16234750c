// The question "Is this a separate payment?" A lookalike is another payment on the statement that
// may be the same money. While there is one, a save is refused until it's said to be separate.
part lookalikes_spec

import calls
import ./payment { Payment, PaymentId, Status, Transfer }
import ./rent_book { RentBook }

// Money that's about to be saved on a statement.
pub data Candidate {
  transfer: Transfer,
  number: Int? = none,  // It has one only if it's there already, and is being confirmed.
  moved_from: [PaymentId] = [],
}

data Lookalike { number: Int, status: Status, transfer: Transfer }

// The page knows this refusal by its code, and then asks the question.
pub fn check_has_none(book: RentBook, candidate: Candidate) {
  claim fails == has_lookalike(book, candidate)

  Lookalike { number, status, transfer } = find(book, candidate) else return
  words = likeness(status, is_still_alike: transfer.looks_like(candidate.transfer))
  message = "Payment #{number} {words} for the same amount on about the same day."
  fail calls.invalid(message).with_code("lookalike")
}

// Returns the first lookalike that's still on the statement, or else the first that has moved away.
// So a payment that has come back is named as it stands now.
fn find(book: RentBook, candidate: Candidate) -> Lookalike? {
  claim (result is not none) == has_lookalike(book, candidate)

  var moved_away: Lookalike? = none
  for number, payment in book.payments {
    if not is_lookalike(book, candidate, number, payment) { continue }
    found = Lookalike { number, status: payment.latest.status, transfer: payment.latest.transfer }
    if found.status is not :moved { return found }
    if moved_away is none { moved_away = found }
  }

  moved_away
}

fn is_lookalike(book: RentBook, candidate: Candidate, number: Int, payment: Payment) -> Bool {
  claim result == may_be_same_money(book, candidate, number, payment)

  if not is_compared(payment.latest.status, is_confirming: candidate.number is not none) {
    return false
  }

  // A payment is no repeat of itself, or of what it left here when it moved away.
  is_own_row = candidate.number == number
    or candidate.moved_from.any(id => id.tenancy_id == book.id and id.number == number)
  if is_own_row { return false }

  // Whoever enters it again may not know that it has been corrected.
  payment.latest.transfer.looks_like(candidate.transfer)
    or book.in_full(payment).earlier.any(it => it.transfer.looks_like(candidate.transfer))
}

// Money that has moved away may still count elsewhere. A waiting report doesn't hold up another's
// confirmation, since it doesn't count yet, and will itself be questioned before it does.
table is_compared(status: Status, is_confirming: Bool) -> Bool {
  :confirmed or :moved    | _     => true
  :reported               | false => true
  :reported               | true  => false
  :withdrawn or :rejected | _     => false
}

// This doesn't say where a payment went, since that may be another tenant's statement.
table likeness(status: Status, is_still_alike: Bool) -> Text {
  :moved | true  => "was moved to another statement. It was"
  :moved | false => "was moved to another statement. Before it was corrected, it was"
  _      | true  => "is already {status.name},"
  _      | false => "is already {status.name}. Before it was corrected, it was"
}
