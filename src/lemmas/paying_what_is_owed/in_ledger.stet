// Paying just what's owed clears it, whatever else arrived that day.
part of ledger

// `added` arrives today, and is just the rent that's due and the unpaid fees and charges, with
// those as its figure.
pub proof fn paying_what_is_owed_clears_it(
  bills: [Bill],
  charges: [BilledCharge],
  fewer: [Receipt],
  added: Receipt,
  more: [Receipt],
  today: Date,
) {
  require are_by_due_date(bills), every bill in bills { bill.due <= bill.deadline }
  require is_permutation(more, fewer + [added]), fewer.all_distinct(it => it.number)
  require have_arrived(fewer, today), added.arrived_on == today
  require every charge in charges { charge.amount == 0 or charge.added_on <= today }
  claim if settle(bills, charges, fewer, today) returns before
      and settle(bills, charges, more, today) returns after
      and added.for_fees == before.debts_owed(charges)
      and added.amount == rent_owed(before.months, today) + before.debts_owed(charges) {
    rent_owed(after.months, today) == 0 and after.debts_owed(charges) == 0
  }

  (kept, kept_now) = (
    kept_for_rent(bills, charges, by_arrival(fewer)),
    kept_for_rent(bills, charges, by_arrival(more)),
  )
  just_its_rent_is_kept(bills, charges, fewer, added, more)
  a_new_payment_adds_no_fee(bills, charges, fewer, added, more, today)
  prove have_arrived(more, today) and sent(more) == sent(fewer) + added.amount
  if settle(bills, charges, fewer, today) returns before
      and settle(bills, charges, more, today) returns after {
    what_is_owed(before.months, bills, worth(kept), today)
    what_is_owed(after.months, bills, worth(kept_now), today)
    months_have_the_fees_of_today(before.months, bills, kept, today)
    prove fees_owed(after.months) >= 0
    prove after.charge_parts.sum(parts => worth(parts)) <= charged(charges)
    prove after.months.sum(it => it.fee) <= before.months.sum(it => it.fee)
      and after.debts_owed(charges) >= 0
    if added.for_fees == before.debts_owed(charges)
        and added.amount == rent_owed(before.months, today) + before.debts_owed(charges) {
      prove worth(kept_now) == worth(kept) + rent_owed(before.months, today)
      prove sent(more)
        >= min(worth(kept_now), billed(bills)) + after.months.sum(it => it.fee) + charged(charges)
    }
  }
}

spec fn rent_due(bills: [Bill], day: Date) -> Money {
  bills.sum(bill => if bill.due <= day { bill.rent } else { 0 })
}

proof fn what_is_owed(months: [Month], bills: [Bill], money: Money, today: Date) {
  require are_by_due_date(bills), has_paid_rent(months, bills, money), money >= 0
  claim rent_due(bills, today) <= billed(bills)
  claim rent_owed(months, today) == max(0, rent_due(bills, today) - money)
  claim months.sum(it => worth(it.rent_parts) + worth(it.fee_parts))
    == min(money, billed(bills)) + months.sum(it => it.fee) - fees_owed(months)

  if bills.size > 0 {
    last = bills.size - 1
    what_is_owed(months[..last], bills[..last], money, today)
  }
}

// If its rent is just what's due, and there are fees enough, a payment adds just that to the rent.
proof fn just_its_rent_is_kept(
  bills: [Bill],
  charges: [BilledCharge],
  fewer: [Receipt],
  added: Receipt,
  more: [Receipt],
) {
  spec (today, own_rent) = (added.arrived_on, added.amount - added.for_fees)
  spec kept = kept_for_rent(bills, charges, by_arrival(fewer))
  spec unpaid = fees_drawn(bills, bills.size, kept, today)
    + charged_by(charges, today)
    - (sent(fewer) - worth(kept))
  spec is_just_owed = own_rent == max(0, rent_due(bills, today) - worth(kept))
    and (added.for_fees == 0 or added.for_fees <= unpaid)

  require are_by_due_date(bills)
  require is_permutation(more, fewer + [added]), fewer.all_distinct(it => it.number)
  require have_arrived(fewer, today)

  claim if is_just_owed {
    worth(kept_for_rent(bills, charges, by_arrival(more))) == worth(kept) + own_rent
  }

  (was, now) = (by_arrival(fewer), by_arrival(more))
  prove now.has(added)
  if is_just_owed and now.find(added) is some(at) {
    there_is_one_order(now.without(at), was)
    prove every i in at + 1..now.size { was[i - 1] == now[i] and fewer.has(now[i]) }
    prove every i in at..now.size { now[i].arrived_on == today }
    prove every i in at..was.size { was[i] == now[i + 1] }
    prove was[..at] == now[..at]
    prove sent(was) == sent(fewer) and sent(now) == sent(fewer) + added.amount
    todays_pay_due_rent(bills, charges, was, at, today)
    todays_pay_due_rent(bills, charges, now, at, today)
    more_is_kept_for_rent(bills, charges, now, at)
    if added.for_fees > 0 {
      // Whatever comes after it has no rent, or at least as much for fees.
      prove every i in at..now.size {
        now[i].for_fees == now[i].amount or (own_rent > 0 and now[i].for_fees >= added.for_fees)
      }

      todays_pay_fees(bills, charges, now, at, today, worth(kept) + own_rent)
    }
  }
}

// The payments from `at` on arrive today. They pay the rent that's due first, and change no fee.
proof fn todays_pay_due_rent(
  bills: [Bill],
  charges: [BilledCharge],
  receipts: [Receipt],
  at: Int,
  today: Date,
) {
  require are_by_due_date(bills), 0 <= at <= receipts.size
  require every i in at..receipts.size { receipts[i].arrived_on == today }

  spec (start, kept) =
    (kept_for_rent(bills, charges, receipts[..at]), kept_for_rent(bills, charges, receipts))
  spec held = worth(start) + sent(receipts) - sent(receipts[..at])
  claim worth(start) <= worth(kept) <= held and worth(kept) >= min(held, rent_due(bills, today))
  claim fees_drawn(bills, bills.size, kept, today) == fees_drawn(bills, bills.size, start, today)

  if at < receipts.size {
    (earlier, last) = (receipts[..receipts.size - 1], receipts[receipts.size - 1])
    had = kept_for_rent(bills, charges, earlier)
    todays_pay_due_rent(bills, charges, earlier, at, today)
    prove earlier[..at] == receipts[..at]
    only_due_rent_comes_first(bills, worth(had) + last.amount, last)
    a_payment_changes_no_earlier_fee(bills, bills.size, had, kept[earlier.size], today)
  } else {
    prove receipts[..at] == receipts
  }
}

// They leave no more than `limit` for rent, if fees and charges have room for the rest, and each of
// them has either no rent or enough for fees to cover all that's beyond the rent that's due.
proof fn todays_pay_fees(
  bills: [Bill],
  charges: [BilledCharge],
  receipts: [Receipt],
  at: Int,
  today: Date,
  limit: Money,
) {
  require are_by_due_date(bills), 0 <= at <= receipts.size

  spec (start, due) = (kept_for_rent(bills, charges, receipts[..at]), rent_due(bills, today))
  spec held = worth(start) + sent(receipts) - sent(receipts[..at])

  require due <= limit, worth(start) <= limit
  require sent(receipts) - limit
    <= fees_drawn(bills, bills.size, start, today) + charged_by(charges, today)
  require every i in at..receipts.size {
    receipts[i].arrived_on == today
      and (receipts[i].for_fees == receipts[i].amount or receipts[i].for_fees >= held - due)
  }

  claim worth(kept_for_rent(bills, charges, receipts)) <= limit

  if at < receipts.size {
    (earlier, last) = (receipts[..receipts.size - 1], receipts[receipts.size - 1])
    prove earlier[..at] == receipts[..at]
    prove sent(receipts) == sent(earlier) + last.amount
    todays_pay_fees(bills, charges, earlier, at, today, limit)
    todays_pay_due_rent(bills, charges, earlier, at, today)
    only_due_rent_comes_first(
      bills,
      worth(kept_for_rent(bills, charges, earlier)) + last.amount,
      last,
    )
  } else {
    prove receipts[..at] == receipts
  }
}

// No later month comes before the fees of a payment whose own rent goes no further than what's due.
proof fn only_due_rent_comes_first(bills: [Bill], money: Money, receipt: Receipt) {
  spec due = rent_due(bills, receipt.arrived_on)

  require are_by_due_date(bills)

  claim rent_before_fees(bills, money, receipt) >= due
  claim if receipt.amount == receipt.for_fees or money - receipt.for_fees <= due {
    rent_before_fees(bills, money, receipt) == due
  }

  if bills.first() is some(bill) {
    if bill.due <= receipt.arrived_on {
      only_due_rent_comes_first(bills[1..], money - bill.rent, receipt)
    }
  }
}
