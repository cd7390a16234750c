// All that's saved about one tenancy. Only access.stet reads one from the store.
part rent_book_spec

import calls
import time { Date }
import ./lookalikes { Candidate }
import ./payment { Entry, Payment, PaymentId, Transfer }
import ./tenancy { Home, Tenancy }

pub data RentBook {
  id: Text,
  tenant_id: Text,
  tenancy: Tenancy,
  payments: Map<Int, Payment>,  // They're numbered from 1, in the order that they were entered.

  // Where they've moved from or to, leaving out the statements that the reader may not see.
  elsewhere: Map<PaymentId, Stay> = Map(),
}

// A payment as one statement has it.
pub data Stay { home: Home, payment: Payment }

// A payment as someone saw it. The revision goes up with each entry in its history.
pub data PaymentVersion { tenancy_id: Text, number: Int, revision: Int }

pub fn RentBook.next_number(self) -> Int { @payments.size + 1 }

pub fn RentBook.version_of(self, number: Int, payment: Payment) -> PaymentVersion {
  PaymentVersion { tenancy_id: @id, number, revision: payment.earlier.size }
}

// A payment with the entries from its earlier statements too, to be judged by and never saved.
pub fn RentBook.in_full(self, payment: Payment) -> Payment {
  claim identical(result.latest, payment.latest)
  claim if payment.moved_from.is_empty() { identical(result.first(), payment.first()) }
  claim if payment.moved_from.first() is some(id) and @elsewhere.get(id) is some(origin) {
    identical(result.first(), origin.payment.first())
  }

  claim every transfer: Transfer {
    has_stood_as(result, transfer)
      == (has_stood_as(payment, transfer) or @stood_elsewhere_as(payment.moved_from, transfer))
  }

  var brought = List<Entry>()
  for at, id in payment.moved_from {
    invariant if at == 0 {
      brought.is_empty()
    } else if @elsewhere.get(payment.moved_from[0]) is some(origin) {
      identical(brought.first(), some(origin.payment.first()))
    }

    invariant every transfer: Transfer {
      brought.any(it => is_like(it, transfer))
        == @stood_elsewhere_as(payment.moved_from[..at], transfer)
    }

    stay = @elsewhere.get(id) else continue
    brought += stay.payment.earlier + [stay.payment.latest]
  }

  Payment { ..payment, earlier: brought + payment.earlier }
}

// Returns a payment, unless it has changed since it was seen.
pub fn RentBook.payment_as(self, seen: calls.Seen<PaymentVersion>) -> Payment {
  claim if succeeds { identical(@payments.get(seen.value.number), some(result)) }
  claim if succeeds { result.earlier.size == seen.value.revision }

  number = seen.value.number
  found = @payments.get(number) else fail calls.not_found("We couldn't find that payment.")
  seen.check_unchanged(
    @version_of(number, found),
    message: "Someone has just dealt with this payment, so nothing was saved. Take another look.",
  )
  found
}

// The checks on money that's reported, recorded, confirmed or moved here: first its day, and then
// whether it's a separate payment.
pub fn RentBook.check_can_take(
  self,
  candidate: Candidate,
  today: Date,
  is_separate: Bool,
  was_accepted: Bool = false,
) {
  spec arrived_on = candidate.transfer.arrived_on
  spec is_cleared = is_separate or not lookalikes.has_lookalike(self, candidate)
  claim if succeeds { is_cleared and arrived_on <= today }
  claim if is_cleared
      and arrived_on <= today
      and (was_accepted or @tenancy.first_due <= arrived_on) {
    succeeds
  }

  @check_date(candidate.transfer.arrived_on, today, was_accepted)
  if not is_separate { lookalikes.check_has_none(self, candidate) }
}

// A day that the payment has had before was accepted then, so it doesn't grow too old.
fn RentBook.check_date(self, arrived_on: Date, today: Date, was_accepted: Bool) {
  claim if succeeds { arrived_on <= today }
  claim if arrived_on <= today and (was_accepted or @tenancy.first_due <= arrived_on) { succeeds }

  if arrived_on > today {
    fail calls.invalid(
      "That day hasn't come yet. Enter a payment once it's made.",
      field: "arrived_on",
    )
  }

  if not was_accepted
      and time.days_between(arrived_on, @tenancy.first_due) > 180
      and time.days_between(arrived_on, today) > 180 {
    fail calls.invalid(
      "That's long before this tenancy began. Check the year.",
      field: "arrived_on",
    )
  }
}
