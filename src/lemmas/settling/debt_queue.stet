// Fees and charges are paid oldest first, and between them get all the money that they can take.
part of ledger

// ## The words for the queue

spec fn is_queue_of(queue: [Debt], months: [Month], charges: [BilledCharge]) -> Bool {
  queue.size == charges.size + months.size
    and (every place, debt in queue { debt.place == place })
    and (every i, charge in charges {
      queue[i].charged_by_then == charged_by(charges, charge.added_on)
        and queue[i].amount == charge.amount
    })
    and every i, month in months {
      debt = queue[charges.size + i]
      debt.charged_by_then == charged_by(charges, month.bill.deadline) and debt.amount == month.fee
    }
}

spec fn goes_first(a: Debt, b: Debt) -> Bool {
  a.charged_by_then < b.charged_by_then
    or (a.charged_by_then == b.charged_by_then and a.place < b.place)
}

spec fn ahead_of(queue: [Debt], debt: Debt) -> Money {
  queue.sum(it => if goes_first(it, debt) { it.amount } else { 0 })
}

spec fn are_paid_in_queue_order(paid: [List<Part>], queue: [Debt]) -> Bool {
  paid.size == queue.size and every i, debt in queue {
    every j, other in queue {
      if goes_first(other, debt) and worth(paid[i]) > 0 { worth(paid[j]) == other.amount }
    }
  }
}

// The parts are up to `wanted` of the money, after the first `spent`.
spec fn is_share(parts: [Part], money: [Part], spent: Money, wanted: Money) -> Bool {
  worth(parts) == min(wanted, max(0, worth(money) - spent)) and every number: Int {
    worth_from(parts, number)
      == share_of_first(money, spent + wanted, number) - share_of_first(money, spent, number)
  }
}

spec fn is_all_shared(paid: [List<Part>], money: [Part], owed: Money) -> Bool {
  paid.sum(parts => worth(parts)) == min(worth(money), owed) and every number: Int {
    paid.sum(parts => worth_from(parts, number)) == share_of_first(money, owed, number)
  }
}

spec fn last_in_queue(queue: [Debt]) -> Int {
  claim if queue.size > 0 {
    0 <= result < queue.size and every debt in queue { not goes_first(queue[result], debt) }
  }

  if queue.size <= 1 { return 0 }
  earlier = last_in_queue(queue[..queue.size - 1])
  if goes_first(queue[earlier], queue[queue.size - 1]) { queue.size - 1 } else { earlier }
}

// ## What each debt gets

// The last debt in the queue waits for all the others, and takes nothing from them.
proof fn shares_add_up(queue: [Debt], paid: [List<Part>], money: [Part]) {
  require paid.size == queue.size, queue.all_distinct(it => it.place)
  require every i, debt in queue { is_share(paid[i], money, ahead_of(queue, debt), debt.amount) }
  claim is_all_shared(paid, money, queue.sum(it => it.amount))

  if queue.size > 0 {
    last = last_in_queue(queue)
    rest = queue.without(last)

    // Taking it out of the queue leaves every other debt's share as it was.
    prove every debt in rest { ahead_of(rest, debt) == ahead_of(queue, debt) }
    prove ahead_of(rest, queue[last]) == rest.sum(it => it.amount)
    prove ahead_of(queue, queue[last]) == rest.sum(it => it.amount)
    shares_add_up(rest, paid.without(last), money)
  }
}

proof fn waits_for_those_ahead(queue: [Debt], at: Int, debt: Debt) {
  require 0 <= at < queue.size
  claim if goes_first(queue[at], debt) {
    ahead_of(queue, queue[at]) + queue[at].amount <= ahead_of(queue, debt)
  }
}

// ## The queue's order is the order of age

proof fn older_debts_are_ahead(
  queue: [Debt],
  months: [Month],
  charges: [BilledCharge],
  at: Int,
  day: Date,
) {
  require is_queue_of(queue, months, charges), 0 <= at < charges.size
  claim if day < charges[at].added_on and charges[at].amount > 0 {
    drawn_by(months, charges, day) <= ahead_of(queue, queue[at])
  }

  if day < charges[at].added_on and charges[at].amount > 0 {
    prove every earlier: Date {
      earlier > day or charged_by(charges, earlier) < queue[at].charged_by_then
    }

    prove charged_by(charges, day) <= ahead_of(queue[..charges.size], queue[at])
  }
}

proof fn the_queue_is_oldest_first(
  queue: [Debt],
  paid: [List<Part>],
  settled: Settled,
  charges: [BilledCharge],
) {
  require is_queue_of(queue, settled.months, charges), are_paid_in_queue_order(paid, queue)
  require settled.charge_parts.size == charges.size
  require every i, parts in settled.charge_parts {
    worth(parts) == worth(paid[i]) <= charges[i].amount
  }

  require every i, month in settled.months {
    worth(month.fee_parts) == worth(paid[charges.size + i])
  }

  claim settled.is_oldest_debt_paid_first(charges)

  prove every i, charge in charges {
    every j, month in settled.months {
      if month.bill.deadline < charge.added_on {
        charge.amount == 0 or goes_first(queue[charges.size + j], queue[i])
      } else {
        goes_first(queue[i], queue[charges.size + j])
      }
    }
  }
}
