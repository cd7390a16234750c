// What a landlord and a tenant have agreed.
part tenancy_spec
part lemmas/credits_and_charges/on_bills

import time { Date, YearMonth }
import ../share/money { Amount, FeeAmount, Money }
import ./ledger { Bill, BilledCharge, Rent }
import ./payment { Reason }

pub type Home = Text
  where not it.is_blank() and it.char_count() <= 100, "Enter an address of up to 100 characters."

pub type GraceDays = Int where 0 <= it <= 30, "Enter from 0 to 30 days."

pub data Terms { rent: Amount, grace_days: GraceDays, late_fee: FeeAmount }

pub data TermsChange { month: YearMonth, terms: Terms }
pub data Waiver { month: YearMonth, reason: Reason }
pub data Credit { month: YearMonth, amount: Amount, reason: Reason, given_on: Date }

pub data Charge {
  amount: Amount,
  reason: Reason,
  added_on: Date,
  cancellation: Cancellation? = none,
}

pub data Cancellation { reason: Reason, day: Date }

// `counted` is how much of the credit comes off the rent, while its month is billed.
pub data CreditLine { credit: Credit, counted: Money }

pub data CreditedMonth {
  key month: YearMonth,
  is_billed: Bool,
  agreed_rent: Amount,
  credits: List<CreditLine>,
  rent: Rent,
}

pub data Tenancy {
  home: Home,
  first_due: Date,  // Each later rent is due on the same day of its month.
  first_terms: Terms,
  changes: List<TermsChange> = [],  // oldest first
  last_month: YearMonth? = none,
  waivers: List<Waiver> = [],
  added_when_due: List<YearMonth> = [],  // These never draw a fee, since they came with no warning.
  credits: List<Credit> = [],            // in the order that they were given
  charges: List<Charge> = [],            // in the order that they were added
}

pub fn Tenancy.first_month(self) -> YearMonth { @first_due.year_month() }

fn Tenancy.months_through(self, last: YearMonth) -> List<YearMonth> {
  claim result.size == max(0, @first_month().months_until(last) + 1)
  claim every i, month in result {
    @first_month().months_until(month) == i and @first_month() <= month <= last
  }

  claim every month: YearMonth {
    if @first_month() <= month <= last { result.has(month) }
  }

  months = @first_month().through(last)
  prove every month: YearMonth {
    if @first_month() <= month <= last { months[@first_month().months_until(month)] == month }
  }

  months
}

pub fn Tenancy.terms_in(self, month: YearMonth) -> Terms {
  claim result == @agreed(month, @changes.size)

  @changes.last_where(it => it.month <= month)?.terms else @first_terms
}

// Sets the terms from `month` until the next change. Setting them back takes a change away.
pub fn Tenancy.set_terms(edit self, month: YearMonth, terms: Terms) {
  claim identical(self, Tenancy { ..old self, first_terms: @first_terms, changes: @changes })

  if month == @first_month() { @first_terms = terms }
  wanted = @changes.filter(it => it.month != month) + [TermsChange { month, terms }]
  @changes.clear()
  for change in wanted.sorted_by(it => it.month) {
    if change.terms != @terms_in(change.month) { @changes.push(change) }
  }
}

// The months after the last one that would be due by now.
pub fn Tenancy.unbilled_months(self, today: Date) -> List<YearMonth> {
  claim every month: YearMonth { result.has(month) == @is_due_but_unbilled(month, today) }

  last = @last_month else return []
  @months_through(today.year_month()).filter(it => it > last and @due_in(it) <= today)
}

pub fn Tenancy.set_last_month(edit self, last_month: YearMonth?, today: Date) {
  claim @changes_last_month(old self, last_month, today)
  claim not @adds_fee_to(old self, today)

  added = @unbilled_months(today).filter(it => it <= (last_month else it))
  @added_when_due += added.filter(it => not @added_when_due.has(it))
  @last_month = last_month
}

// Returns whether a month that's already due has worse terms for the tenant than it had `before`.
pub fn Tenancy.is_harsher_than(self, before: Tenancy, today: Date) -> Bool {
  claim result == @has_harsher_month(before, today)
  claim if identical(@first_terms, before.first_terms) and identical(@changes, before.changes) {
    not result
  }

  @months_through(today.year_month()).any(month => {
    (was, now) = (before.terms_in(month), @terms_in(month))
    @due_in(month) <= today
      and (now.rent > was.rent or now.late_fee > was.late_fee or now.grace_days < was.grace_days)
  })
}

// Returns whether a month that's already due could draw a fee, though it wasn't billed `before`.
pub fn Tenancy.adds_fee_to(self, before: Tenancy, today: Date) -> Bool {
  claim if @last_month == before.last_month { not result }

  ended = before.last_month else return false
  @bills(today).any(bill => bill.month > ended and bill.due <= today and bill.late_fee > 0)
}

// Bills run this far past today, so that rent which is paid early has months to go to.
const months_ahead = 24

fn horizon(today: Date) -> YearMonth {
  claim today.year_month().months_until(result) == months_ahead

  today.year_month().plus_months(months_ahead) else panic("it's before the year 9997")
}

// The months that could be billed, if the tenancy didn't end.
pub fn Tenancy.possible_months(self, today: Date) -> List<YearMonth> {
  @months_through(horizon(today))
}

pub fn Tenancy.bills(self, today: Date) -> List<Bill> {
  claim result.size == @months_billed(today)
  claim every i, bill in result { @is_bill(i, bill) }
  claim every bill in result { bill.due <= bill.deadline }
  claim every bill in result { bill.month <= (@last_month else bill.month) }
  claim every i, bill in result {
    every older in 0..i { result[older].due < bill.due }
  }

  @billed_months(today).map(month => @bill(month))
}

pub fn Tenancy.billed_months(self, today: Date) -> List<YearMonth> {
  @months_through(@last_billed(today))
}

fn Tenancy.last_billed(self, today: Date) -> YearMonth {
  min(horizon(today), @last_month else horizon(today))
}

// The months that have credits, oldest first, whether or not they're still billed.
pub fn Tenancy.credited_months(self, today: Date) -> List<CreditedMonth> {
  months = Set.of(@credits.map(it => it.month)).keys()
  months.sorted().map(month => @credited(month, today))
}

// If the rent is less than the month's credits, the earliest count first.
pub fn Tenancy.credited(self, month: YearMonth, today: Date) -> CreditedMonth {
  claim result.rent == @rent_left(month)
  claim result.agreed_rent - result.credits.sum(it => it.counted) == result.rent

  agreed_rent = @terms_in(month).rent
  var credits = List<CreditLine>(), left: Money = agreed_rent
  for at, credit in @credits {
    invariant credits.sum(it => it.counted) == agreed_rent - left
    invariant left == max(0, agreed_rent - credited_in(@credits[..at], month))

    if credit.month != month { continue }
    counted = min(credit.amount, left)
    credits.push(CreditLine { credit, counted })
    left -= counted
  }

  is_billed = month <= @last_billed(today)
  CreditedMonth { month, is_billed, agreed_rent, credits, rent: @rent_in(month) }
}

pub fn Tenancy.billed_charges(self) -> List<BilledCharge> {
  claim result.size == @charges.size and every i, charge in result {
    charge.added_on == @charges[i].added_on and charge.amount == @charges[i].billed()
  }

  @charges.map(it => BilledCharge {
    added_on: it.added_on,
    amount: if it.cancellation is none { it.amount } else { 0 },
  })
}

// In a month that's too short for the usual day, rent is due on its last.
pub fn Tenancy.due_in(self, month: YearMonth) -> Date { month.first_day().with_day(@first_due.day) }

// If the rent has been lowered below the month's credits, the excess goes nowhere.
fn Tenancy.rent_in(self, month: YearMonth) -> Rent {
  claim result == @rent_left(month)

  max(0, @terms_in(month).rent - @credits.filter(it => it.month == month).sum(it => it.amount))
}

fn Tenancy.bill(self, month: YearMonth) -> Bill {
  claim result.month == month and @is_bill(@first_month().months_until(month), result)
  claim result.due <= result.deadline

  Terms { grace_days, late_fee, .. } = @terms_in(month)
  (due, rent) = (@due_in(month), @rent_in(month))
  deadline = due.plus_days(grace_days) else panic("it's before the year 9999")
  is_spared = @waivers.any(it => it.month == month) or @added_when_due.has(month)
  Bill { month, due, deadline, rent, late_fee: if is_spared { 0 } else { late_fee } }
}
