// Applies payments to the oldest rent first, and works out which months were late. No fee is ever
// saved. Each is worked out afresh from the days that the money arrived, which is why a payment
// that's entered late removes a fee that wasn't deserved.
part ledger_spec
part lemmas/credits_and_charges/in_ledger
part lemmas/new_payment/in_ledger
part lemmas/paying_what_is_owed/in_ledger
part lemmas/settling/debt_queue
part lemmas/settling/drawn_fees
part lemmas/settling/rent

import time { Date, YearMonth }
import ../share/money { Amount, FeeAmount, Money }

// One month's rent, after its credits. `deadline` is its last day of grace.
pub data Bill { month: YearMonth, due: Date, deadline: Date, rent: Rent, late_fee: FeeAmount }

pub type Rent = Money where 0 <= it <= 1_000_000

// A one-off charge as it's billed, which is for 0 once it's cancelled.
pub data BilledCharge { added_on: Date, amount: Money } where 0 <= amount <= 1_000_000

// A confirmed payment, with how much of it was said to be for fees. Money for fees pays charges
// too.
pub data Receipt { number: Int, arrived_on: Date, amount: Amount, for_fees: Money }
  where 0 <= for_fees <= amount

// Some or all of a payment.
pub data Part { number: Int, arrived_on: Date, amount: Money } where amount >= 0

pub data Month {
  bill: Bill,
  shortfall: Money,  // This is 0 until the deadline has passed.
  fee: Money,
  rent_parts: List<Part>,
  fee_parts: List<Part>,
}

// `charge_parts` has the payments that covered each charge.
pub data Settled { months: List<Month>, charge_parts: List<List<Part>> }

// A fee or a charge, in the queue for the money that's for fees. The queue goes by how much had
// been charged by each debt's day, and then by place.
data Debt { charged_by_then: Money, place: Int, amount: Money } where amount >= 0

// The money that's for rent and the money that's for fees, each in the order that it arrived.
data Pots { rent: List<Part> = [], fees: List<Part> = [] }

// Returns how each bill and charge stands today. The bills come oldest first, the charges in the
// order that they were added, and the receipts in any order.
pub fn settle(bills: [Bill], charges: [BilledCharge], receipts: [Receipt], today: Date) -> Settled {
  claim result.months.size == bills.size and result.charge_parts.size == charges.size

  // A month draws one flat fee if it was short, and otherwise none.
  claim every i, month in result.months {
    month.bill == bills[i] and month.fee == if month.shortfall > 0 { bills[i].late_fee } else { 0 }
  }

  // A month is short by just what the payments had left of its rent unpaid, when its grace ended.
  claim every i, month in result.months {
    month.shortfall == missing(bills, i, kept_for_rent(bills, charges, by_arrival(receipts)), today)
  }

  // That's its rent, less those of the payments listed under it that came in time.
  claim every month in result.months {
    if today > month.bill.deadline {
      month.shortfall == month.bill.rent - worth_by(month.rent_parts, month.bill.deadline)
    }
  }

  // Nobody is late during their days of grace.
  claim every i, month in result.months {
    if today <= bills[i].deadline { month.shortfall == 0 }
  }

  // Whatever fees or charges are unpaid, a month is short by no more than the rent that wasn't sent
  // in time.
  claim every i, month in result.months {
    month.shortfall <= max(0, billed(bills[..i + 1]) - sent_as_rent_by(receipts, bills[i].deadline))
  }

  // Money that came after the deadline doesn't excuse a month.
  claim every i, month in result.months {
    if today > bills[i].deadline {
      month.shortfall
        >= min(bills[i].rent, billed(bills[..i + 1]) - sent_by(receipts, bills[i].deadline))
    }
  }

  // No month gets more than its rent, or anything at all before each older one is paid in full.
  claim every i, month in result.months { worth(month.rent_parts) <= bills[i].rent }
  claim every i, month in result.months {
    every older in 0..i {
      if worth(month.rent_parts) > 0 { worth(result.months[older].rent_parts) == bills[older].rent }
    }
  }

  // Each month gets all that the older months have left of the money for rent, up to its own.
  claim has_paid_rent(
    result.months,
    bills,
    worth(kept_for_rent(bills, charges, by_arrival(receipts))),
  )

  // A month lists the earliest money that the older months have left.
  claim every i, month in result.months {
    has_earliest_money_left(month, bills, i, kept_for_rent(bills, charges, by_arrival(receipts)))
  }

  // All that was sent as rent goes to rent, for as long as there's any to pay.
  claim every i, month in result.months {
    worth(month.rent_parts) >= min(bills[i].rent, sent_as_rent(receipts) - billed(bills[..i]))
  }

  // While there's rent left to pay, no payment gives fees and charges more than it said.
  claim if result.months.any(month => worth(month.rent_parts) < month.bill.rent) {
    every number: Int {
      result.to_debts_from(number) <= said_for_fees(receipts, number)
    }
  }

  // No fee or charge gets more than its amount, or anything before each older one is paid in full.
  claim every month in result.months { worth(month.fee_parts) <= month.fee }
  claim every i, parts in result.charge_parts { worth(parts) <= charges[i].amount }
  claim result.is_oldest_debt_paid_first(charges)

  // While there's rent left to pay, a charge takes nothing that arrived before its day.
  claim if result.months.any(month => worth(month.rent_parts) < month.bill.rent) {
    every i, charge in charges {
      every day: Date {
        if day < charge.added_on <= today { worth_by(result.charge_parts[i], day) == 0 }
      }
    }
  }

  // Each part is some of a real payment, and has that payment's day.
  claim every month in result.months {
    are_from(month.rent_parts, receipts) and are_from(month.fee_parts, receipts)
  }

  claim every parts in result.charge_parts { are_from(parts, receipts) }

  claim every month in result.months {
    month.rent_parts.is_empty() == (worth(month.rent_parts) == 0)
  }

  // No money is counted twice, and no payment's parts come to more than it does.
  claim every number: Int { result.used_from(number) <= sent_from(receipts, number) }
  claim result.used() <= receipts.sum(it => it.amount)

  // No money is lost. All of it goes to rent, fees or charges, until there's none left to pay.
  claim if have_arrived(receipts, today) {
    result.used() == min(
      sent(receipts),
      billed(bills) + result.months.sum(month => month.fee) + charged(charges),
    )
  }

  // While there's rent left to pay, fees and charges get just what each payment didn't leave for
  // rent.
  claim if have_arrived(receipts, today)
      and result.months.any(month => worth(month.rent_parts) < month.bill.rent) {
    every number: Int {
      result.to_debts_from(number)
        == sent_from(receipts, number)
          - worth_from(kept_for_rent(bills, charges, by_arrival(receipts)), number)
    }
  }

  in_order = by_arrival(receipts)
  pots = divide(bills, charges, in_order)
  proof if have_arrived(receipts, today) {
    drawn_fees_limit_all_payments(bills, charges, in_order, today)
  }

  // Once all the rent is paid, as when a tenancy has ended, what's over can't make a month late.
  fee_money = copy pots.fees + cut(pots.rent, rent_of(bills), total(pots.rent))
  prove if worth(pots.rent) < billed(bills) {
    every number: Int {
      worth_from(fee_money, number) == worth_from(pots.fees, number)
    }
  }

  prove are_from(fee_money, receipts) and are_from(pots.rent, receipts)
  prove every number: Int {
    share_of_first(pots.rent, billed(bills), number) + worth_from(fee_money, number)
      == sent_from(receipts, number)
  }

  months = pay_rent(bills, pots.rent, today)
  settled = pay_debts(months, charges, fee_money)
  spec owed = months.sum(it => it.fee) + charged(charges)
  prove settled.months.sum(it => it.fee) == months.sum(it => it.fee)
  prove settled.months.sum(it => worth(it.rent_parts)) == months.sum(it => worth(it.rent_parts))
  prove settled.used() == min(worth(pots.rent), billed(bills)) + min(worth(fee_money), owed)
  prove charged_by(charges, today) <= charged(charges)
  prove if have_arrived(receipts, today) { worth(pots.fees) <= owed }
  prove if worth(pots.rent) < billed(bills) { fee_money == pots.fees }
  prove every day: Date {
    if day <= today { worth_by(pots.fees, day) <= drawn_by(months, charges, day) }
  } by {
    drawn_fees_limit_payments_by_any_day(bills, charges, in_order, day)
    months_have_the_fees_of_any_past_day(months, bills, pots.rent, today, day)
  }

  settled
}

// ## Dividing each payment between rent and fees

fn by_arrival(receipts: [Receipt]) -> List<Receipt> {
  claim is_permutation(result, receipts) and is_in_order(result)

  receipts.sorted_by(it => (it.arrived_on, order_in_day(it), it.number))
}

// Rent that's due takes all of the first payments of a day, so those with the most for fees wait,
// and one that's all for fees waits longest. Payments tie only if they can swap without changing
// any month's figures.
fn order_in_day(receipt: Receipt) -> (Bool, Money, Money) {
  Receipt { amount, for_fees, .. } = receipt
  if for_fees == 0 { (false, 0, 0) } else { (for_fees == amount, for_fees, -amount) }
}

fn divide(bills: [Bill], charges: [BilledCharge], receipts: [Receipt]) -> Pots {
  claim result.rent == kept_for_rent(bills, charges, receipts)
  claim worth(result.rent) + worth(result.fees) == receipts.sum(it => it.amount)
  claim worth(result.rent) >= sent_as_rent(receipts)
  claim every day: Date {
    sent_as_rent_by(receipts, day) <= worth_by(result.rent, day) <= sent_by(receipts, day)
  }

  claim every number: Int {
    worth_from(result.fees, number) <= said_for_fees(receipts, number)
  }

  claim every number: Int {
    worth_from(result.rent, number) + worth_from(result.fees, number) == sent_from(receipts, number)
  }

  claim are_from(result.rent, receipts) and are_from(result.fees, receipts)
  claim every day: Date {
    worth_by(result.rent, day) + worth_by(result.fees, day) == sent_by(receipts, day)
  }

  claim result.fees.size == receipts.size
    and every i, part in result.fees { part.arrived_on == receipts[i].arrived_on }

  var pots = Pots {}
  for at, receipt in receipts {
    invariant pots.rent == kept_for_rent(bills, charges, receipts[..at])
    invariant worth(pots.rent) + worth(pots.fees) == receipts[..at].sum(it => it.amount)
    invariant every day: Date {
      sent_as_rent_by(receipts[..at], day)
        <= worth_by(pots.rent, day)
        <= sent_by(receipts[..at], day)
    }

    invariant every number: Int {
      worth_from(pots.fees, number) <= said_for_fees(receipts[..at], number)
    }

    invariant every number: Int {
      worth_from(pots.rent, number) + worth_from(pots.fees, number)
        == sent_from(receipts[..at], number)
    }

    invariant are_from(pots.rent, receipts) and are_from(pots.fees, receipts)
    invariant every day: Date {
      worth_by(pots.rent, day) + worth_by(pots.fees, day) == sent_by(receipts[..at], day)
    }

    invariant pots.fees.size == at
      and every i, part in pots.fees { part.arrived_on == receipts[i].arrived_on }

    Receipt { number, arrived_on, amount, .. } = receipt
    to_debts = share_to_debts(bills, charges, pots, receipt)
    pots.rent.push(Part { number, arrived_on, amount: amount - to_debts })
    pots.fees.push(Part { number, arrived_on, amount: to_debts })
  }

  pots
}

// Returns how much of a payment goes to fees and charges, which is at most its amount for fees.
// Spare money never goes to fees by itself, since that would leave rent that's paid early short.
fn share_to_debts(
  bills: [Bill],
  charges: [BilledCharge],
  earlier: Pots,
  receipt: Receipt,
) -> Money {
  spec unpaid = fees_drawn(bills, bills.size, earlier.rent, receipt.arrived_on)
    + charged_by(charges, receipt.arrived_on)
    - worth(earlier.fees)
  spec held = worth(earlier.rent) + receipt.amount
  spec over = held - rent_before_fees(bills, held, receipt)
  claim 0 <= result <= receipt.for_fees
  claim result == max(0, min(receipt.for_fees, min(unpaid, over)))

  if receipt.for_fees == 0 { return 0 }

  var unpaid_fees = total_charged_by(charges, receipt.arrived_on) - total(earlier.fees)
  for i in 0..bills.size {
    invariant unpaid_fees
      == fees_drawn(bills, i, earlier.rent, receipt.arrived_on)
        + charged_by(charges, receipt.arrived_on)
        - worth(earlier.fees)

    unpaid_fees += fee_for(bills, i, earlier.rent, receipt.arrived_on)
  }

  spare = left_after_rent(bills, total(earlier.rent) + receipt.amount, receipt)
  min(spare, unpaid_fees).clamp(0, receipt.for_fees)
}

// Rent comes before a payment's fees if it's due by that day, or if the payment's own rent reaches
// it and there's enough to pay it in full. `money` is the payment and all the rent paid before it.
fn left_after_rent(bills: [Bill], money: Money, receipt: Receipt) -> Money {
  claim result == money - rent_before_fees(bills, money, receipt)

  var left = money
  for at, bill in bills {
    invariant left - rent_before_fees(bills[at..], left, receipt)
      == money - rent_before_fees(bills, money, receipt)

    is_reached = receipt.amount > receipt.for_fees and left > receipt.for_fees
    if bill.due > receipt.arrived_on and not (is_reached and left >= bill.rent) { break }
    left -= bill.rent
  }

  left
}

// ## Paying the rent

// Gives each month, oldest first, its share of the money for rent. Its fee is left unpaid.
fn pay_rent(bills: [Bill], rent_money: [Part], today: Date) -> List<Month> {
  proved require is_by_day(rent_money)
  claim result.size == bills.size
  claim every i, month in result { is_month_of_bill(month, bills, i, rent_money, today) }
  claim every i, month in result { has_earliest_money_left(month, bills, i, rent_money) }
  claim have_had_their_share(result, bills, rent_money)
  claim result.sum(month => month.fee) == fees_drawn(bills, bills.size, rent_money, today)
  claim every month in result { are_cut_from(month.rent_parts, rent_money) }

  var months = List<Month>()
  for i, bill in bills {
    invariant months.size == i
    invariant every j, month in months { is_month_of_bill(month, bills, j, rent_money, today) }
    invariant every j, month in months { has_earliest_money_left(month, bills, j, rent_money) }
    invariant have_had_their_share(months, bills[..i], rent_money)
    invariant months.sum(month => month.fee) == fees_drawn(bills, i, rent_money, today)
    invariant every month in months { are_cut_from(month.rent_parts, rent_money) }

    months.push(Month {
      bill,
      shortfall: shortfall(bills, i, rent_money, today),
      fee: fee_for(bills, i, rent_money, today),
      rent_parts: cut(rent_money, rent_of(bills[..i]), bill.rent),
      fee_parts: [],
    })
  }

  months
}

// Returns how much of a bill's rent hadn't arrived by its deadline, once older rent had been paid.
fn shortfall(bills: [Bill], i: Int, rent_money: [Part], today: Date) -> Money {
  claim result == missing(bills, i, rent_money, today)

  bill = bills[i]
  if today <= bill.deadline { return 0 }
  in_time = rent_money.sum(part => if part.arrived_on <= bill.deadline { part.amount } else { 0 })
  (rent_of(bills[..i + 1]) - in_time).clamp(0, bill.rent)
}

fn fee_for(bills: [Bill], i: Int, rent_money: [Part], today: Date) -> Money {
  if shortfall(bills, i, rent_money, today) > 0 { bills[i].late_fee } else { 0 }
}

// ## Paying the fees and charges

// Gives each fee and charge its share of the money for fees, oldest first.
fn pay_debts(months: [Month], charges: [BilledCharge], fee_money: [Part]) -> Settled {
  proved require every month in months { month.fee >= 0 }
  spec owed = months.sum(it => it.fee) + charged(charges)
  claim result.months.size == months.size and result.charge_parts.size == charges.size
  claim every i, month in result.months {
    identical(month, Month { ..months[i], fee_parts: month.fee_parts })
      and worth(month.fee_parts) <= month.fee
      and are_cut_from(month.fee_parts, fee_money)
  }

  claim every i, parts in result.charge_parts {
    worth(parts) <= charges[i].amount and are_cut_from(parts, fee_money)
  }

  claim if is_by_day(fee_money) {
    every i, charge in charges {
      every day: Date {
        if day < charge.added_on and worth_by(fee_money, day) <= drawn_by(months, charges, day) {
          worth_by(result.charge_parts[i], day) == 0
        }
      }
    }
  }

  claim result.is_oldest_debt_paid_first(charges)
  claim result.months.sum(it => worth(it.fee_parts))
      + result.charge_parts.sum(parts => worth(parts))
    == min(worth(fee_money), owed)
  claim every number: Int {
    result.to_debts_from(number) == share_of_first(fee_money, owed, number)
  }

  queue = queue_of(months, charges)
  paid = pay_queue(queue, fee_money)
  prove every i, charge in charges {
    every day: Date {
      if day < charge.added_on and charge.amount > 0 {
        drawn_by(months, charges, day) <= ahead_of(queue, queue[i])
      }
    }
  } by {
    older_debts_are_ahead(queue, months, charges, i, day)
  }

  (charge_parts, fee_parts) = (paid[..charges.size], paid[charges.size..])
  settled = Settled {
    months: List.filled_by(months.size, i => Month { ..months[i], fee_parts: fee_parts[i] }),
    charge_parts,
  }

  proof the_queue_is_oldest_first(queue, paid, settled, charges)
  settled
}

// A fee goes behind the charges that were added before its grace ended, and fees with no charge
// between them go by their months.
fn queue_of(months: [Month], charges: [BilledCharge]) -> List<Debt> {
  proved require every month in months { month.fee >= 0 }
  claim is_queue_of(result, months, charges)
  claim result.sum(it => it.amount) == months.sum(it => it.fee) + charged(charges)

  var queue = List<Debt>()
  for charge in charges {
    charged_by_then = total_charged_by(charges, charge.added_on)
    queue.push(Debt { charged_by_then, place: queue.size, amount: charge.amount })
  }

  for month in months {
    charged_by_then = total_charged_by(charges, month.bill.deadline)
    queue.push(Debt { charged_by_then, place: queue.size, amount: month.fee })
  }

  queue
}

fn Debt.queue_order(self) -> (Money, Int) { (@charged_by_then, @place) }

// Gives each debt what those ahead of it leave of the money.
fn pay_queue(queue: [Debt], money: [Part]) -> List<List<Part>> {
  proved require queue.all_distinct(it => it.place)
  claim result.size == queue.size
  claim every i, parts in result {
    worth(parts) <= queue[i].amount and are_cut_from(parts, money)
  }

  claim are_paid_in_queue_order(result, queue)
  claim if is_by_day(money) {
    every i, debt in queue {
      every day: Date {
        worth_by(result[i], day)
          == min(debt.amount, max(0, worth_by(money, day) - ahead_of(queue, debt)))
      }
    }
  }

  claim is_all_shared(result, money, queue.sum(it => it.amount))

  paid = queue.map(debt => {
    ahead = queue.sum(it => if it.queue_order() < debt.queue_order() { it.amount } else { 0 })
    cut(money, ahead, debt.amount)
  })

  proof shares_add_up(queue, paid, money)
  prove every debt in queue {
    every j, other in queue {
      if goes_first(other, debt) {
        ahead_of(queue, other) + other.amount <= ahead_of(queue, debt)
      }
    }
  } by {
    waits_for_those_ahead(queue, j, debt)
  }

  paid
}

// ## Sums and shares of money

pub fn total(parts: [Part]) -> Money {
  claim result == worth(parts)

  parts.sum(part => part.amount)
}

fn rent_of(bills: [Bill]) -> Money { bills.sum(bill => bill.rent) }

fn total_charged_by(charges: [BilledCharge], day: Date) -> Money {
  claim result == charged_by(charges, day)

  charges.sum(charge => if charge.added_on <= day { charge.amount } else { 0 })
}

// Returns up to `wanted` of the money, passing over the `spent` that has gone to others.
fn cut(money: [Part], spent: Money, wanted: Money) -> List<Part> {
  require spent >= 0 and wanted >= 0
  claim are_cut_from(result, money)
  claim worth(result) == min(wanted, max(0, worth(money) - spent))
  claim every number: Int {
    worth_from(result, number)
      == share_of_first(money, spent + wanted, number) - share_of_first(money, spent, number)
  }

  claim if is_by_day(money) {
    every day: Date {
      worth_by(result, day) == min(wanted, max(0, worth_by(money, day) - spent))
    }
  }

  var parts = List<Part>(), start = Money(0)
  for at, part in money {
    invariant are_cut_from(parts, money)
    invariant start == worth(money[..at]) and worth(parts) == min(wanted, max(0, start - spent))
    invariant every number: Int {
      worth_from(parts, number)
        == share_of_first(money[..at], spent + wanted, number)
          - share_of_first(money[..at], spent, number)
    }

    invariant if is_by_day(money) {
      every day: Date {
        worth_by(parts, day) == min(wanted, max(0, worth_by(money[..at], day) - spent))
      }
    }

    prove if is_by_day(money) {
      every day: Date {
        if part.arrived_on <= day { worth_by(money[..at], day) == start }
      }
    }

    amount = min(start + part.amount, spent + wanted) - max(start, spent)
    if amount > 0 { parts.push(Part { ..part, amount }) }
    start += part.amount
  }

  parts
}
