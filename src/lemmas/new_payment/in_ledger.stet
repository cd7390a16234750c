// A new payment adds no fee, since the money that it leaves for rent never falls behind.
part of ledger

// This holds whatever the payment's day is, and however much of it is said to be for fees.
pub proof fn a_new_payment_adds_no_fee(
  bills: [Bill],
  charges: [BilledCharge],
  fewer: [Receipt],
  added: Receipt,
  more: [Receipt],
  today: Date,
) {
  require is_permutation(more, fewer + [added]), fewer.all_distinct(it => it.number)
  claim if settle(bills, charges, fewer, today) returns before
      and settle(bills, charges, more, today) returns after {
    after.is_no_worse_than(before)
  }

  in_order = by_arrival(more)
  prove in_order.has(added)
  if in_order.find(added) is some(at) {
    there_is_one_order(in_order.without(at), by_arrival(fewer))
    more_is_kept_for_rent(bills, charges, in_order, at)
  }
}

proof fn there_is_one_order(a: [Receipt], b: [Receipt]) {
  require is_permutation(a, b), is_in_order(a), is_in_order(b), b.all_distinct(it => it.number)
  claim a == b

  permutation_sorted(a, b, goes_before)
}

spec fn is_never_behind(more: [Part], less: [Part]) -> Bool {
  worth(more) >= worth(less) and every day: Date { worth_by(more, day) >= worth_by(less, day) }
}

proof fn more_is_kept_for_rent(
  bills: [Bill],
  charges: [BilledCharge],
  receipts: [Receipt],
  added_at: Int,
) {
  require is_in_order(receipts), 0 <= added_at < receipts.size
  claim sent(receipts) >= sent(receipts.without(added_at))
  claim is_never_behind(
    kept_for_rent(bills, charges, receipts),
    kept_for_rent(bills, charges, receipts.without(added_at)),
  )

  (earlier, last) = (receipts[..receipts.size - 1], receipts[receipts.size - 1])
  if added_at < earlier.size {
    more_is_kept_for_rent(bills, charges, earlier, added_at)
    a_lead_lasts(bills, charges, earlier, earlier.without(added_at), last)
    prove receipts == earlier + [last]
    prove receipts.without(added_at) == earlier.without(added_at) + [last]
  } else {
    prove receipts.without(added_at) == earlier
  }
}

// The next payment may give fees more in the history that's ahead, but never more than its lead.
proof fn a_lead_lasts(
  bills: [Bill],
  charges: [BilledCharge],
  more: [Receipt],
  fewer: [Receipt],
  next: Receipt,
) {
  spec (ahead, behind) = (kept_for_rent(bills, charges, more), kept_for_rent(bills, charges, fewer))

  require is_never_behind(ahead, behind), sent(more) >= sent(fewer)
  require have_arrived(more, next.arrived_on), have_arrived(fewer, next.arrived_on)

  claim is_never_behind(
    kept_for_rent(bills, charges, more + [next]),
    kept_for_rent(bills, charges, fewer + [next]),
  )

  day = next.arrived_on
  more_money_draws_no_more_fees(bills, bills.size, ahead, behind, day)
  more_money_reaches_more_rent(bills, worth(ahead) + next.amount, worth(behind) + next.amount, next)
  prove worth(kept_for_rent(bills, charges, more + [next]))
    >= worth(kept_for_rent(bills, charges, fewer + [next]))
  all_was_kept_by(bills, charges, more + [next], day)
  all_was_kept_by(bills, charges, fewer + [next], day)
}

proof fn more_money_draws_no_more_fees(
  bills: [Bill],
  count: Int,
  more: [Part],
  less: [Part],
  day: Date,
) {
  require is_never_behind(more, less)
  claim fees_drawn(bills, count, more, day) <= fees_drawn(bills, count, less, day)

  if count > 0 {
    more_money_draws_no_more_fees(bills, count - 1, more, less, day)
  }
}

proof fn more_money_reaches_more_rent(bills: [Bill], more: Money, less: Money, next: Receipt) {
  require more >= less
  claim rent_before_fees(bills, more, next) >= rent_before_fees(bills, less, next)

  if bills.first() is some(bill) {
    more_money_reaches_more_rent(bills[1..], more - bill.rent, less - bill.rent, next)
  }
}
