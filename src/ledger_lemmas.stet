// What the ledger's proofs need along the way. No claim on `settle` is written in these words.
part of ledger

spec fn is_by_day(parts: [Part]) -> Bool {
  every j in 0..parts.size {
    every i in 0..j { parts[i].arrived_on <= parts[j].arrived_on }
  }
}

// The month is bill `i`, with what the older bills have left it of the money for rent.
spec fn is_charged(month: Month, bills: [Bill], i: Int, rent_money: [Part], today: Date) -> Bool {
  bill = bills.get(i) else return false
  month.bill == bill
    and month.shortfall == missing(bills, i, rent_money, today)
    and month.fee == (if month.shortfall > 0 { bill.late_fee } else { 0 })
    and worth(month.rent_parts) == min(bill.rent, max(0, worth(rent_money) - billed(bills[..i])))
    and (today <= bill.deadline
      or month.shortfall == bill.rent - worth_by(month.rent_parts, bill.deadline))
}

// Between them, the months have had as much as they could take of the money for rent.
spec fn have_had_their_share(months: [Month], bills: [Bill], rent_money: [Part]) -> Bool {
  months.sum(month => worth(month.rent_parts)) == min(worth(rent_money), billed(bills))
    and (worth(rent_money) < billed(bills)
      or months.all(month => worth(month.rent_parts) == month.bill.rent))
    and every number: Int {
      months.sum(month => worth_from(month.rent_parts, number))
        == share_of_first(rent_money, billed(bills), number)
    }
}

spec fn are_cut_from(parts: [Part], money: [Part]) -> Bool {
  every part in parts {
    part.amount > 0 and any whole in money {
      whole.number == part.number and whole.arrived_on == part.arrived_on
    }
  }
}

// A fee that was drawn before a payment arrived is still there after it, and on any later day.
proof fn fees_stay_drawn(bills: [Bill], count: Int, kept: [Part], part: Part, day: Date) {
  require part.arrived_on <= day
  claim fees_drawn(bills, count, kept, part.arrived_on)
    <= fees_drawn(bills, count, kept + [part], day)

  if count > 0 { fees_stay_drawn(bills, count - 1, kept, part, day) }
}

proof fn only_drawn_fees_are_paid(bills: [Bill], debits: [Debit], receipts: [Receipt], day: Date) {
  require is_in_order(receipts), have_arrived(receipts, day)

  spec kept = kept_for_rent(bills, debits, receipts)
  claim sent(receipts) - worth(kept)
    <= fees_drawn(bills, bills.size, kept, day) + debited_by(debits, day)

  if receipts.last() is some(last) {
    earlier = receipts[..receipts.size - 1]
    only_drawn_fees_are_paid(bills, debits, earlier, last.arrived_on)
    fees_stay_drawn(
      bills,
      bills.size,
      kept_for_rent(bills, debits, earlier),
      kept[earlier.size],
      day,
    )
  }
}

proof fn there_is_one_order(a: [Receipt], b: [Receipt]) {
  require is_permutation(a, b), is_in_order(a), is_in_order(b), b.all_distinct(it => it.number)
  claim a == b

  permutation_sorted(a, b, goes_before)
}

spec fn is_never_behind(more: [Part], less: [Part]) -> Bool {
  worth(more) >= worth(less) and every day: Date { worth_by(more, day) >= worth_by(less, day) }
}

proof fn more_money_draws_no_more_fees(
  bills: [Bill],
  count: Int,
  more: [Part],
  less: [Part],
  day: Date,
) {
  require is_never_behind(more, less)
  claim fees_drawn(bills, count, more, day) <= fees_drawn(bills, count, less, day)

  if count > 0 {
    more_money_draws_no_more_fees(bills, count - 1, more, less, day)
  }
}

proof fn more_money_reaches_more_rent(bills: [Bill], more: Money, less: Money, next: Receipt) {
  require more >= less
  claim rent_before_fees(bills, more, next) >= rent_before_fees(bills, less, next)

  if bills.first() is some(bill) {
    more_money_reaches_more_rent(bills[1..], more - bill.rent, less - bill.rent, next)
  }
}

proof fn all_was_kept_by(bills: [Bill], debits: [Debit], receipts: [Receipt], last_day: Date) {
  require have_arrived(receipts, last_day)

  spec kept = kept_for_rent(bills, debits, receipts)
  claim every day: Date {
    if day >= last_day { worth_by(kept, day) == worth(kept) }
  }
}

// The next payment may give fees more in the history that's ahead, but never more than its lead.
proof fn a_lead_lasts(
  bills: [Bill],
  debits: [Debit],
  more: [Receipt],
  fewer: [Receipt],
  next: Receipt,
) {
  spec (ahead, behind) = (kept_for_rent(bills, debits, more), kept_for_rent(bills, debits, fewer))

  require is_never_behind(ahead, behind), sent(more) >= sent(fewer)
  require have_arrived(more, next.arrived_on), have_arrived(fewer, next.arrived_on)

  claim is_never_behind(
    kept_for_rent(bills, debits, more + [next]),
    kept_for_rent(bills, debits, fewer + [next]),
  )

  day = next.arrived_on
  more_money_draws_no_more_fees(bills, bills.size, ahead, behind, day)
  more_money_reaches_more_rent(bills, worth(ahead) + next.amount, worth(behind) + next.amount, next)
  prove worth(kept_for_rent(bills, debits, more + [next]))
    >= worth(kept_for_rent(bills, debits, fewer + [next]))
  all_was_kept_by(bills, debits, more + [next], day)
  all_was_kept_by(bills, debits, fewer + [next], day)
}

proof fn more_is_kept_for_rent(bills: [Bill], debits: [Debit], receipts: [Receipt], added_at: Int) {
  require is_in_order(receipts), 0 <= added_at < receipts.size
  claim sent(receipts) >= sent(receipts.without(added_at))
  claim is_never_behind(
    kept_for_rent(bills, debits, receipts),
    kept_for_rent(bills, debits, receipts.without(added_at)),
  )

  (earlier, last) = (receipts[..receipts.size - 1], receipts[receipts.size - 1])
  if added_at < earlier.size {
    more_is_kept_for_rent(bills, debits, earlier, added_at)
    a_lead_lasts(bills, debits, earlier, earlier.without(added_at), last)
    prove receipts == earlier + [last]
    prove receipts.without(added_at) == earlier.without(added_at) + [last]
  } else {
    prove receipts.without(added_at) == earlier
  }
}

spec fn rent_due(bills: [Bill], day: Date) -> Money {
  bills.sum(bill => if bill.due <= day { bill.rent } else { 0 })
}

proof fn what_is_owed(months: [Month], bills: [Bill], money: Money, today: Date) {
  require are_by_due_date(bills), has_paid_rent(months, bills, money), money >= 0
  claim rent_due(bills, today) <= billed(bills)
  claim rent_owed(months, today) == max(0, rent_due(bills, today) - money)
  claim months.sum(it => worth(it.rent_parts) + worth(it.fee_parts))
    == min(money, billed(bills)) + months.sum(it => it.fee) - fees_owed(months)

  if bills.size > 0 {
    last = bills.size - 1
    what_is_owed(months[..last], bills[..last], money, today)
  }
}

proof fn fees_add_up(months: [Month], bills: [Bill], rent_money: [Part], today: Date) {
  require months.size <= bills.size
  require every i, month in months {
    month.fee == if missing(bills, i, rent_money, today) > 0 { bills[i].late_fee } else { 0 }
  }

  claim months.sum(it => it.fee) == fees_drawn(bills, months.size, rent_money, today)

  if months.size > 0 {
    fees_add_up(months[..months.size - 1], bills, rent_money, today)
  }
}

// No later month comes before the fees of a payment whose own rent goes no further than what's due.
proof fn only_due_rent_comes_first(bills: [Bill], money: Money, receipt: Receipt) {
  spec due = rent_due(bills, receipt.arrived_on)

  require are_by_due_date(bills)

  claim rent_before_fees(bills, money, receipt) >= due
  claim if receipt.amount == receipt.for_fees or money - receipt.for_fees <= due {
    rent_before_fees(bills, money, receipt) == due
  }

  if bills.first() is some(bill) {
    if bill.due <= receipt.arrived_on {
      only_due_rent_comes_first(bills[1..], money - bill.rent, receipt)
    }
  }
}

// The payments from `at` on arrive today. They pay the rent that's due first, and change no fee.
proof fn todays_pay_due_rent(
  bills: [Bill],
  debits: [Debit],
  receipts: [Receipt],
  at: Int,
  today: Date,
) {
  require are_by_due_date(bills), 0 <= at <= receipts.size
  require every i in at..receipts.size { receipts[i].arrived_on == today }

  spec (start, kept) =
    (kept_for_rent(bills, debits, receipts[..at]), kept_for_rent(bills, debits, receipts))
  spec held = worth(start) + sent(receipts) - sent(receipts[..at])
  claim worth(start) <= worth(kept) <= held and worth(kept) >= min(held, rent_due(bills, today))
  claim fees_drawn(bills, bills.size, kept, today) == fees_drawn(bills, bills.size, start, today)

  if at < receipts.size {
    (earlier, last) = (receipts[..receipts.size - 1], receipts[receipts.size - 1])
    had = kept_for_rent(bills, debits, earlier)
    todays_pay_due_rent(bills, debits, earlier, at, today)
    prove earlier[..at] == receipts[..at]
    only_due_rent_comes_first(bills, worth(had) + last.amount, last)
    fees_were_drawn(bills, bills.size, had, kept[earlier.size], today)
  } else {
    prove receipts[..at] == receipts
  }
}

// They leave no more than `limit` for rent, if fees and charges have room for the rest, and each of
// them has either no rent or enough for fees to cover all that's beyond the rent that's due.
proof fn todays_pay_fees(
  bills: [Bill],
  debits: [Debit],
  receipts: [Receipt],
  at: Int,
  today: Date,
  limit: Money,
) {
  require are_by_due_date(bills), 0 <= at <= receipts.size

  spec (start, due) = (kept_for_rent(bills, debits, receipts[..at]), rent_due(bills, today))
  spec held = worth(start) + sent(receipts) - sent(receipts[..at])

  require due <= limit, worth(start) <= limit
  require sent(receipts) - limit
    <= fees_drawn(bills, bills.size, start, today) + debited_by(debits, today)
  require every i in at..receipts.size {
    receipts[i].arrived_on == today
      and (receipts[i].for_fees == receipts[i].amount or receipts[i].for_fees >= held - due)
  }

  claim worth(kept_for_rent(bills, debits, receipts)) <= limit

  if at < receipts.size {
    (earlier, last) = (receipts[..receipts.size - 1], receipts[receipts.size - 1])
    prove earlier[..at] == receipts[..at]
    prove sent(receipts) == sent(earlier) + last.amount
    todays_pay_fees(bills, debits, earlier, at, today, limit)
    todays_pay_due_rent(bills, debits, earlier, at, today)
    only_due_rent_comes_first(
      bills,
      worth(kept_for_rent(bills, debits, earlier)) + last.amount,
      last,
    )
  } else {
    prove receipts[..at] == receipts
  }
}

// If its rent is just what's due, and there are fees enough, a payment adds just that to the rent.
proof fn just_its_rent_is_kept(
  bills: [Bill],
  debits: [Debit],
  fewer: [Receipt],
  added: Receipt,
  more: [Receipt],
) {
  spec (today, own_rent) = (added.arrived_on, added.amount - added.for_fees)
  spec kept = kept_for_rent(bills, debits, by_arrival(fewer))
  spec unpaid = fees_drawn(bills, bills.size, kept, today)
    + debited_by(debits, today)
    - (sent(fewer) - worth(kept))
  spec is_just_owed = own_rent == max(0, rent_due(bills, today) - worth(kept))
    and (added.for_fees == 0 or added.for_fees <= unpaid)

  require are_by_due_date(bills)
  require is_permutation(more, fewer + [added]), fewer.all_distinct(it => it.number)
  require have_arrived(fewer, today)

  claim if is_just_owed {
    worth(kept_for_rent(bills, debits, by_arrival(more))) == worth(kept) + own_rent
  }

  (was, now) = (by_arrival(fewer), by_arrival(more))
  prove now.has(added)
  if is_just_owed and now.find(added) is some(at) {
    there_is_one_order(now.without(at), was)
    prove every i in at + 1..now.size { was[i - 1] == now[i] and fewer.has(now[i]) }
    prove every i in at..now.size { now[i].arrived_on == today }
    prove every i in at..was.size { was[i] == now[i + 1] }
    prove was[..at] == now[..at]
    prove sent(was) == sent(fewer) and sent(now) == sent(fewer) + added.amount
    todays_pay_due_rent(bills, debits, was, at, today)
    todays_pay_due_rent(bills, debits, now, at, today)
    more_is_kept_for_rent(bills, debits, now, at)
    if added.for_fees > 0 {
      // Whatever comes after it has no rent, or at least as much for fees.
      prove every i in at..now.size {
        now[i].for_fees == now[i].amount or (own_rent > 0 and now[i].for_fees >= added.for_fees)
      }

      todays_pay_fees(bills, debits, now, at, today, worth(kept) + own_rent)
    }
  }
}

// ## The queue of fees and charges

spec fn is_queue_of(queue: [Debt], months: [Month], debits: [Debit]) -> Bool {
  queue.size == debits.size + months.size
    and (every place, debt in queue { debt.place == place })
    and (every i, debit in debits {
      queue[i].turn == debited_by(debits, debit.added_on) and queue[i].amount == debit.amount
    })
    and every i, month in months {
      debt = queue[debits.size + i]
      debt.turn == debited_by(debits, month.bill.deadline) and debt.amount == month.fee
    }
}

spec fn goes_first(a: Debt, b: Debt) -> Bool {
  a.turn < b.turn or (a.turn == b.turn and a.place < b.place)
}

spec fn ahead_of(queue: [Debt], debt: Debt) -> Money {
  queue.sum(it => if goes_first(it, debt) { it.amount } else { 0 })
}

spec fn are_paid_in_turn(paid: [List<Part>], queue: [Debt]) -> Bool {
  paid.size == queue.size and every i, debt in queue {
    every j, other in queue {
      if goes_first(other, debt) and worth(paid[i]) > 0 { worth(paid[j]) == other.amount }
    }
  }
}

// The parts are up to `wanted` of the money, after the first `spent`.
spec fn is_share(parts: [Part], money: [Part], spent: Money, wanted: Money) -> Bool {
  worth(parts) == min(wanted, max(0, worth(money) - spent)) and every number: Int {
    worth_from(parts, number)
      == share_of_first(money, spent + wanted, number) - share_of_first(money, spent, number)
  }
}

spec fn is_all_shared(paid: [List<Part>], money: [Part], owed: Money) -> Bool {
  paid.sum(parts => worth(parts)) == min(worth(money), owed) and every number: Int {
    paid.sum(parts => worth_from(parts, number)) == share_of_first(money, owed, number)
  }
}

spec fn last_in_turn(queue: [Debt]) -> Int {
  claim if queue.size > 0 {
    0 <= result < queue.size and every debt in queue { not goes_first(queue[result], debt) }
  }

  if queue.size <= 1 { return 0 }
  earlier = last_in_turn(queue[..queue.size - 1])
  if goes_first(queue[earlier], queue[queue.size - 1]) { queue.size - 1 } else { earlier }
}

// The last debt in the queue waits for all the others, and takes nothing from them.
proof fn shares_add_up(queue: [Debt], paid: [List<Part>], money: [Part]) {
  require paid.size == queue.size, queue.all_distinct(it => it.place)
  require every i, debt in queue { is_share(paid[i], money, ahead_of(queue, debt), debt.amount) }
  claim is_all_shared(paid, money, queue.sum(it => it.amount))

  if queue.size > 0 {
    last = last_in_turn(queue)
    rest = queue.without(last)

    // Taking it out of the queue leaves every other debt's share as it was.
    prove every debt in rest { ahead_of(rest, debt) == ahead_of(queue, debt) }
    prove ahead_of(rest, queue[last]) == rest.sum(it => it.amount)
    prove ahead_of(queue, queue[last]) == rest.sum(it => it.amount)
    shares_add_up(rest, paid.without(last), money)
  }
}

proof fn waits_for_those_ahead(queue: [Debt], at: Int, debt: Debt) {
  require 0 <= at < queue.size
  claim if goes_first(queue[at], debt) {
    ahead_of(queue, queue[at]) + queue[at].amount <= ahead_of(queue, debt)
  }
}

// The fees and charges that date from that day or earlier.
spec fn drawn_by(months: [Month], debits: [Debit], day: Date) -> Money {
  months.sum(it => if it.bill.deadline < day { it.fee } else { 0 }) + debited_by(debits, day)
}

proof fn older_debts_are_ahead(
  queue: [Debt],
  months: [Month],
  debits: [Debit],
  at: Int,
  day: Date,
) {
  require is_queue_of(queue, months, debits), 0 <= at < debits.size
  claim if day < debits[at].added_on and debits[at].amount > 0 {
    drawn_by(months, debits, day) <= ahead_of(queue, queue[at])
  }

  if day < debits[at].added_on and debits[at].amount > 0 {
    prove every earlier: Date {
      earlier > day or debited_by(debits, earlier) < queue[at].turn
    }

    prove debited_by(debits, day) <= ahead_of(queue[..debits.size], queue[at])
  }
}

proof fn fees_add_up_by(
  months: [Month],
  bills: [Bill],
  rent_money: [Part],
  today: Date,
  day: Date,
) {
  require months.size <= bills.size
  require every i, month in months { is_charged(month, bills, i, rent_money, today) }
  claim if day <= today {
    months.sum(it => if it.bill.deadline < day { it.fee } else { 0 })
      == fees_drawn(bills, months.size, rent_money, day)
  }

  if months.size > 0 {
    fees_add_up_by(months[..months.size - 1], bills, rent_money, today, day)
  }
}

// A payment that arrives that day or later changes none of the fees that had been drawn by then.
proof fn fees_were_drawn(bills: [Bill], count: Int, kept: [Part], part: Part, day: Date) {
  require day <= part.arrived_on
  claim fees_drawn(bills, count, kept + [part], day) == fees_drawn(bills, count, kept, day)

  if count > 0 { fees_were_drawn(bills, count - 1, kept, part, day) }
}

proof fn fees_are_paid_once_drawn(bills: [Bill], debits: [Debit], receipts: [Receipt], day: Date) {
  spec kept = kept_for_rent(bills, debits, receipts)

  require is_in_order(receipts)

  claim sent_by(receipts, day) - worth_by(kept, day)
    <= fees_drawn(bills, bills.size, kept, day) + debited_by(debits, day)

  if receipts.last() is some(last) and day < last.arrived_on {
    earlier = receipts[..receipts.size - 1]
    fees_are_paid_once_drawn(bills, debits, earlier, day)
    fees_were_drawn(
      bills,
      bills.size,
      kept_for_rent(bills, debits, earlier),
      kept[earlier.size],
      day,
    )
  } else {
    only_drawn_fees_are_paid(bills, debits, receipts, day)
    all_was_kept_by(bills, debits, receipts, day)
  }
}

proof fn the_queue_is_oldest_first(
  queue: [Debt],
  paid: [List<Part>],
  settled: Settled,
  debits: [Debit],
) {
  require is_queue_of(queue, settled.months, debits), are_paid_in_turn(paid, queue)
  require settled.charges.size == debits.size
  require every i, parts in settled.charges { worth(parts) == worth(paid[i]) <= debits[i].amount }
  require every i, month in settled.months {
    worth(month.fee_parts) == worth(paid[debits.size + i])
  }

  claim settled.is_oldest_debt_paid_first(debits)

  prove every i, debit in debits {
    every j, month in settled.months {
      if month.bill.deadline < debit.added_on {
        debit.amount == 0 or goes_first(queue[debits.size + j], queue[i])
      } else {
        goes_first(queue[i], queue[debits.size + j])
      }
    }
  }
}
