// What a landlord and a tenant have agreed.
import time { Date, YearMonth }
import ../share/money { Amount, FeeAmount }
import ./ledger { Bill }

pub type Home = Text
  where not it.is_blank() and it.char_count() <= 100, "Enter an address of up to 100 characters."

pub type GraceDays = Int where 0 <= it <= 30, "Enter from 0 to 30 days."

pub data Terms { rent: Amount, grace_days: GraceDays, late_fee: FeeAmount }

pub data Tenancy {
  home: Home,
  first_due: Date,  // Each later rent is due on the same day of its month.
  first_terms: Terms,
}

// Bills run this far past today, so that rent which is paid early has months to go to.
const months_ahead = 24

pub fn Tenancy.bills(self, today: Date) -> List<Bill> {
  horizon = today.year_month().plus_months(months_ahead) else panic("it's before the year 9997")
  @first_due.year_month().through(horizon).map(month => @bill(month))
}

// In a month that's too short for the usual day, rent is due on its last.
pub fn Tenancy.due_in(self, month: YearMonth) -> Date { month.first_day().with_day(@first_due.day) }

fn Tenancy.bill(self, month: YearMonth) -> Bill {
  Terms { rent, grace_days, late_fee } = @first_terms
  due = @due_in(month)
  deadline = due.plus_days(grace_days) else panic("it's before the year 9999")
  Bill { month, due, deadline, rent, late_fee }
}
