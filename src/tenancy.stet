// What a landlord and a tenant have agreed.
import time { Date, YearMonth }
import ../share/money { Amount, FeeAmount }
import ./ledger { Bill }
import ./payment { Reason }

pub type Home = Text
  where not it.is_blank() and it.char_count() <= 100, "Enter an address of up to 100 characters."

pub type GraceDays = Int where 0 <= it <= 30, "Enter from 0 to 30 days."

pub data Terms { rent: Amount, grace_days: GraceDays, late_fee: FeeAmount }

pub data TermsChange { month: YearMonth, terms: Terms }
pub data Waiver { month: YearMonth, reason: Reason }

pub data Tenancy {
  home: Home,
  first_due: Date,  // Each later rent is due on the same day of its month.
  first_terms: Terms,
  changes: List<TermsChange> = [],  // oldest first
  last_month: YearMonth? = none,
  waivers: List<Waiver> = [],
}

pub fn Tenancy.first_month(self) -> YearMonth { @first_due.year_month() }

pub fn Tenancy.terms_in(self, month: YearMonth) -> Terms {
  @changes.last_where(it => it.month <= month)?.terms else @first_terms
}

// Sets the terms from `month` until the next change. Setting them back takes a change away.
pub fn Tenancy.set_terms(edit self, month: YearMonth, terms: Terms) {
  if month == @first_month() { @first_terms = terms }
  wanted = @changes.filter(it => it.month != month) + [TermsChange { month, terms }]
  @changes.clear()
  for change in wanted.sorted_by(it => it.month) {
    if change.terms != @terms_in(change.month) { @changes.push(change) }
  }
}

// Returns whether a month that's already due has worse terms for the tenant than it had `before`.
pub fn Tenancy.is_harsher_than(self, before: Tenancy, today: Date) -> Bool {
  @first_month().through(today.year_month()).any(month => {
    (was, now) = (before.terms_in(month), @terms_in(month))
    @due_in(month) <= today
      and (now.rent > was.rent or now.late_fee > was.late_fee or now.grace_days < was.grace_days)
  })
}

// Bills run this far past today, so that rent which is paid early has months to go to.
const months_ahead = 24

// The months that could be billed, if the tenancy didn't end.
pub fn Tenancy.possible_months(self, today: Date) -> List<YearMonth> {
  horizon = today.year_month().plus_months(months_ahead) else panic("it's before the year 9997")
  @first_month().through(horizon)
}

pub fn Tenancy.bills(self, today: Date) -> List<Bill> {
  @possible_months(today)
    .filter(month => month <= (@last_month else month))
    .map(month => @bill(month))
}

// In a month that's too short for the usual day, rent is due on its last.
pub fn Tenancy.due_in(self, month: YearMonth) -> Date { month.first_day().with_day(@first_due.day) }

fn Tenancy.bill(self, month: YearMonth) -> Bill {
  Terms { rent, grace_days, late_fee } = @terms_in(month)
  due = @due_in(month)
  deadline = due.plus_days(grace_days) else panic("it's before the year 9999")
  is_waived = @waivers.any(it => it.month == month)
  Bill { month, due, deadline, rent, late_fee: if is_waived { 0 } else { late_fee } }
}
