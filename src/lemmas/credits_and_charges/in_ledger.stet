// A credit or a cancellation leaves no month shorter, and a new charge changes none that day.
part of ledger

// ## A credit or a cancellation

// Neither less rent for one month nor less in charges leaves any month shorter, or adds a fee.
pub proof fn asking_less_harms_no_month(
  eased: [Bill],
  bills: [Bill],
  at: Int,
  by: Money,
  fewer: [BilledCharge],
  charges: [BilledCharge],
  receipts: [Receipt],
  today: Date,
) {
  require is_lowered(eased, bills, at, by), are_no_higher(fewer, charges)
  claim if settle(bills, charges, receipts, today) returns before
      and settle(eased, fewer, receipts, today) returns after {
    after.is_no_worse_than(before)
  }

  in_order = by_arrival(receipts)
  (now, was) = (kept_for_rent(eased, fewer, in_order), kept_for_rent(bills, charges, in_order))
  rent_keeps_up(eased, bills, at, by, fewer, charges, in_order)
  prove every i in 0..bills.size {
    missing(eased, i, now, today) <= missing(bills, i, was, today)
  } by {
    no_more_is_missing(eased, bills, at, by, now, was, i, today)
  }
}

// What's left of a sum once `by` is taken out of it, just above its first `floor`. A credit does
// that to each running total of the rent, and does no worse to the money that's kept for rent.
spec fn lowered(sum: Money, floor: Money, by: Money) -> Money { sum - min(by, max(0, sum - floor)) }

spec fn keeps_up(now: [Part], was: [Part], floor: Money, by: Money) -> Bool {
  worth(now) >= lowered(worth(was), floor, by)
    and every day: Date { worth_by(now, day) >= lowered(worth_by(was, day), floor, by) }
}

proof fn rent_keeps_up(
  eased: [Bill],
  bills: [Bill],
  at: Int,
  by: Money,
  fewer: [BilledCharge],
  charges: [BilledCharge],
  receipts: [Receipt],
) {
  spec floor = billed(eased[..at + 1])
  spec (now, was) = (kept_for_rent(eased, fewer, receipts), kept_for_rent(bills, charges, receipts))

  require is_lowered(eased, bills, at, by), are_no_higher(fewer, charges), is_in_order(receipts)

  claim keeps_up(now, was, floor, by)

  if receipts.last() is some(next) {
    (earlier, day) = (receipts[..receipts.size - 1], next.arrived_on)
    (had_now, had) = (kept_for_rent(eased, fewer, earlier), kept_for_rent(bills, charges, earlier))
    rent_keeps_up(eased, bills, at, by, fewer, charges, earlier)
    no_more_fees_are_drawn(eased, bills, at, by, had_now, had, bills.size, day)
    the_same_months_come_first(eased, bills, at, by, worth(had_now), worth(had), next)
    prove charged_by(fewer, day) <= charged_by(charges, day)
    prove worth(now) >= lowered(worth(was), floor, by)
    all_was_kept_by(eased, fewer, receipts, day)
    all_was_kept_by(bills, charges, receipts, day)
  }
}

proof fn totals_are_lowered(eased: [Bill], bills: [Bill], at: Int, by: Money, count: Int) {
  require is_lowered(eased, bills, at, by), 0 <= count <= bills.size
  claim billed(eased[..count]) == billed(bills[..count]) - if count > at { by } else { 0 }

  if count > 0 { totals_are_lowered(eased, bills, at, by, count - 1) }
}

proof fn no_more_is_missing(
  eased: [Bill],
  bills: [Bill],
  at: Int,
  by: Money,
  now: [Part],
  was: [Part],
  i: Int,
  day: Date,
) {
  require is_lowered(eased, bills, at, by), keeps_up(now, was, billed(eased[..at + 1]), by)
  claim missing(eased, i, now, day) <= missing(bills, i, was, day)

  if 0 <= i < bills.size { totals_are_lowered(eased, bills, at, by, i + 1) }
}

proof fn no_more_fees_are_drawn(
  eased: [Bill],
  bills: [Bill],
  at: Int,
  by: Money,
  now: [Part],
  was: [Part],
  count: Int,
  day: Date,
) {
  require is_lowered(eased, bills, at, by), keeps_up(now, was, billed(eased[..at + 1]), by)
  claim fees_drawn(eased, count, now, day) <= fees_drawn(bills, count, was, day)

  if count > 0 {
    no_more_is_missing(eased, bills, at, by, now, was, count - 1, day)
    no_more_fees_are_drawn(eased, bills, at, by, now, was, count - 1, day)
  }
}

// Each month that came before a payment's fees still does. `now` and `was` are the earlier rent.
proof fn the_same_months_come_first(
  eased: [Bill],
  bills: [Bill],
  at: Int,
  by: Money,
  now: Money,
  was: Money,
  next: Receipt,
) {
  spec floor = billed(eased[..at + 1])

  require is_lowered(eased, bills, at, by), now >= lowered(was, floor, by)

  claim rent_before_fees(eased, now + next.amount, next)
    >= lowered(rent_before_fees(bills, was + next.amount, next), floor, by)

  (left_now, left) = (now - eased[0].rent, was - bills[0].rent)
  if at == 0 {
    more_money_reaches_more_rent(bills[1..], left_now + next.amount, left + next.amount, next)
  } else {
    the_same_months_come_first(eased[1..], bills[1..], at - 1, by, left_now, left, next)
  }
}

// ## A new charge

pub proof fn a_new_charge_changes_no_month(
  bills: [Bill],
  charges: [BilledCharge],
  added: BilledCharge,
  more: [BilledCharge],
  receipts: [Receipt],
) {
  require more == charges + [added]
  claim if settle(bills, charges, receipts, added.added_on) returns before
      and settle(bills, more, receipts, added.added_on) returns after {
    after.is_no_worse_than(before) and before.is_no_worse_than(after)
  }

  earlier_rent_is_kept(bills, charges, more, by_arrival(receipts), added.added_on)
}

// A charge changes nothing about the payments that arrived before its day.
proof fn earlier_rent_is_kept(
  bills: [Bill],
  charges: [BilledCharge],
  more: [BilledCharge],
  receipts: [Receipt],
  today: Date,
) {
  spec (now, was) = (kept_for_rent(bills, more, receipts), kept_for_rent(bills, charges, receipts))

  require is_in_order(receipts)
  require every day: Date {
    day >= today or charged_by(more, day) == charged_by(charges, day)
  }

  claim if receipts.all(it => it.arrived_on < today) { now == was }
  claim every day: Date { day >= today or worth_by(now, day) == worth_by(was, day) }

  if receipts.size > 0 {
    earlier_rent_is_kept(bills, charges, more, receipts[..receipts.size - 1], today)
  }
}
