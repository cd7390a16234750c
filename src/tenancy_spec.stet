// What a tenancy's claims are written in. Those about its bills share no helper with the code.
part of tenancy

// The terms of the last of the first `count` changes that has begun by that month.
spec fn Tenancy.agreed(self, month: YearMonth, count: Int) -> Terms {
  change = @changes.get(count - 1) else return @first_terms
  if change.month <= month { change.terms } else { @agreed(month, count - 1) }
}

spec fn credited_in(credits: [Credit], month: YearMonth) -> Money {
  credits.sum(it => if it.month == month { it.amount } else { 0 })
}

// The rent that was agreed for a month, less its credits.
spec fn Tenancy.rent_left(self, month: YearMonth) -> Money {
  max(0, @agreed(month, @changes.size).rent - credited_in(@credits, month))
}

// The month is billed, and a credit of this amount wouldn't take its credits past its rent.
pub spec fn Tenancy.has_room_for(self, month: YearMonth, amount: Amount, today: Date) -> Bool {
  0 <= @first_due.year_month().months_until(month) < @months_billed(today)
    and amount <= @rent_left(month)
}

// The bill is for the month that's `i` after the first, on the terms that were agreed for it.
pub spec fn Tenancy.is_bill(self, i: Int, bill: Bill) -> Bool {
  terms = @agreed(bill.month, @changes.size)
  is_waived = any waiver in @waivers { waiver.month == bill.month }
  @first_due.year_month().months_until(bill.month) == i
    and bill.due.year_month() == bill.month
    and bill.due.day == min(@first_due.day, bill.month.last_day().day)
    and time.days_between(bill.due, bill.deadline) == terms.grace_days
    and bill.rent == @rent_left(bill.month)
    and bill.late_fee
      == if is_waived or @added_when_due.has(bill.month) { 0 } else { terms.late_fee }
}

pub spec fn Charge.billed(self) -> Money {
  if @cancellation is not none { 0 } else { @amount }
}

pub spec fn Tenancy.adds_credit(self, before: Tenancy, credit: Credit) -> Bool {
  identical(self, Tenancy { ..before, credits: @credits }) and @credits == before.credits + [credit]
}

pub spec fn Tenancy.adds_charge(self, before: Tenancy, charge: Charge) -> Bool {
  identical(self, Tenancy { ..before, charges: @charges }) and @charges == before.charges + [charge]
}

// All that has changed is that the charge with this number is cancelled.
pub spec fn Tenancy.cancels(
  self,
  before: Tenancy,
  number: Int,
  cancellation: Cancellation,
) -> Bool {
  identical(self, Tenancy { ..before, charges: @charges })
    and @charges.size == before.charges.size
    and 1 <= number <= @charges.size
    and every i, was in before.charges {
      @charges[i] == if i + 1 == number { Charge { ..was, cancellation } } else { was }
    }
}

// Every month is billed until the last, up to 24 months after this one.
pub spec fn Tenancy.months_billed(self, today: Date) -> Int {
  first = @first_due.year_month()
  in_reach = first.months_until(today.year_month()) + 24
  last = if @last_month is some(month) {
    min(first.months_until(month), in_reach)
  } else {
    in_reach
  }

  max(0, last + 1)
}

spec fn Tenancy.is_due_but_unbilled(self, month: YearMonth, today: Date) -> Bool {
  due_day = min(@first_due.day, month.last_day().day)
  is_due = month < today.year_month() or (month == today.year_month() and due_day <= today.day)
  is_due and month >= @first_due.year_month() and @last_month is some(last) and month > last
}

// The last month has been set, and just the months that this adds when they're due have lost their
// fees.
pub spec fn Tenancy.changes_last_month(
  self,
  before: Tenancy,
  last_month: YearMonth?,
  today: Date,
) -> Bool {
  identical(self, Tenancy { ..before, last_month, added_when_due: @added_when_due })
    and every month: YearMonth {
      is_added = before.is_due_but_unbilled(month, today) and month <= (last_month else month)
      @added_when_due.has(month) == (before.added_when_due.has(month) or is_added)
    }
}

spec fn is_as_easy(terms: Terms, other: Terms) -> Bool {
  terms.rent <= other.rent
    and terms.late_fee <= other.late_fee
    and terms.grace_days >= other.grace_days
}

spec fn Tenancy.has_harsher_month(self, before: Tenancy, today: Date) -> Bool {
  opaque

  any month: YearMonth {
    month >= @first_month()
      and @due_in(month) <= today
      and not is_as_easy(@terms_in(month), before.terms_in(month))
  }
}
