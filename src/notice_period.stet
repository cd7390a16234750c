// The notice that a tenant is owed before new terms reach a month that they've already paid.
part notice_period_spec

import time { Date }
import ./ledger { Bill, Month, total, worth }
import ./reckoning { Billing, receipts }
import ./rent_book { RentBook }
import ./tenancy { Tenancy }

// A month that's paid in full can be left short by new terms only with more notice than this.
pub const days_of_notice = 30

// Returns the first paid month that `changed` would leave short without that notice.
pub fn first_left_short(book: RentBook, changed: Tenancy, today: Date) -> Bill? {
  proved require changed.months_billed(today) == book.tenancy.months_billed(today)
  claim (result is none) == stays_paid(book, changed, today)

  confirmed = receipts(book, [:confirmed])
  before = Billing(book.tenancy, today).settle(confirmed).months
  after = Billing(changed, today).settle(confirmed).months
  prove identical(before, months_under(book, book.tenancy, today))
  prove identical(after, months_under(book, changed, today))
  for i, month in before {
    is_soon = time.days_between(today, month.bill.due) <= days_of_notice
    if is_soon and is_paid(month) and not is_paid(after[i]) { return month.bill }
  }

  none
}

fn is_paid(month: Month) -> Bool { total(month.rent_parts) == month.bill.rent }
