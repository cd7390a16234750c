// How all the tenancies stand, for a landlord.
import time { Date, YearMonth }
import server/backend { Now, User }
import ../share/money { Currency, Money }
import ./access
import ./account
import ./reckoning { Balance, Standing }
import ./rent_book { RentBook }
import ./state { State }
import ./statements { WaitingReport }

pub data Overview {
  today: Date,
  currency: Currency,
  has_time_zone: Bool,
  tenancies: List<TenancySummary>,
  waiting: List<WaitingReport>,  // The one that has waited longest comes first.
}

pub data TenancySummary {
  id: Text,
  home: Text,
  tenant: Text,
  has_ended: Bool,
  balance: Balance,
  rent_this_month: Money,
  unpaid_this_month: Money,
  recent: List<RecentMonth>,  // the last twelve that have fallen due
}

pub data RecentMonth { key month: YearMonth, standing: Standing }

// This is none for a tenant, whose first screen has the same address.
export query overview(user: User, now: Now, db: State) -> Overview? {
  (books, today) = (try access.all_books(db, user), db.settings.today(now))
  waiting = books.flat_map(book => statements.waiting_reports(db, book, today))
  Overview {
    today,
    currency: db.settings.currency,
    has_time_zone: db.settings.time_zone is not none,
    tenancies: books.map(book => summarize(db, book, today)),
    waiting: waiting.sorted_by(report => report.payment.latest.day),
  }
}

fn summarize(db: State, book: RentBook, today: Date) -> TenancySummary {
  claim result.balance.sums_up(book, reckoning.reckon(book, today), today)

  lines = reckoning.reckon(book, today)
  due = lines.months.filter(line => line.bill.due <= today)
  this_month = lines.months.first_where(line => line.month == today.year_month())
  TenancySummary {
    id: book.id,
    home: book.tenancy.home,
    tenant: account.name_of(db, book.tenant_id),
    has_ended: book.tenancy.last_month is some(last) and last < today.year_month(),
    balance: reckoning.balance(book, lines, today),
    rent_this_month: this_month?.bill.rent else 0,
    unpaid_this_month: this_month?.rent_unpaid else 0,
    recent: due[max(0, due.size - 12)..].map(line => RecentMonth {
      month: line.month,
      standing: line.standing,
    }),
  }
}
