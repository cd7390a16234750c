// A tenancy's statement. The tenant and the landlord are shown the same figures.
part statements_spec

import time { Date, YearMonth }
import server/backend { Now, User }
import ../share/money { Currency }
import ./access
import ./account
import ./payment { Entry, Payment, PaymentId, Status, Transfer }
import ./previews { FeeChange }
import ./reckoning { Balance, ChargeLine, Lines, MonthLine }
import ./rent_book { PaymentVersion, RentBook }
import ./state { State }
import ./tenancies { Agreement }
import ./tenancy { CreditedMonth, Home }

pub data Statement {
  id: Text,
  home: Home,
  tenant: Text,
  agreement: Agreement,
  billed: List<YearMonth>,
  unbilled: List<YearMonth>,  // the months after the last one that would be due by now
  how_to_pay: Text,
  is_landlord: Bool,
  today: Date,
  currency: Currency,
  balance: Balance,
  months: List<MonthLine>,        // oldest first
  credited: List<CreditedMonth>,  // oldest first
  charges: List<ChargeLine>,      // oldest first
  payments: List<PaymentLine>,    // in the order that they were entered
  waiting: List<WaitingReport>,
}

pub data HistoryLine {
  status: Status,
  transfer: Transfer,
  note: Text,
  author: Text,
  day: Date,
  move: OtherEnd? = none,  // where it went if the status is `moved`, and else where it came from
}

pub type OtherEnd = known(home: Text, number: Int) | another_tenants

pub data PaymentLine {
  version: PaymentVersion,
  earlier: List<HistoryLine>,
  latest: HistoryLine,
  may_include_fees: Bool,
}

// A report, with what confirming it would do.
pub data WaitingReport {
  payment: PaymentLine,
  tenant: Text,
  home: Text,
  fee_changes: List<FeeChange>,
}

export query statement(user: User, now: Now, db: State, id: Text) -> Statement {
  claim succeeds == (db.tenancies.row(id) is some(row) and access.may_see(user, row.owner))
  claim if succeeds {
    result.is_true_to(access.book(db, user, id), db.settings.today(now))
  }

  statement_of(db, user, access.book(db, user, id), db.settings.today(now))
}

// A tenant's newest statement. A landlord has none.
export query mine(user: User, now: Now, db: State) -> Statement? {
  claim succeeds and (result is none) == access.own_ids(db, user).is_empty()
  claim if succeeds and result is some(own) {
    db.tenancies.row(own.id)?.owner == user.id
      and own.is_true_to(access.book(db, user, own.id), db.settings.today(now))
  }

  books = access.own_books(db, user)
  statement_of(db, user, try books.last(), db.settings.today(now))
}

fn statement_of(db: State, user: User, book: RentBook, today: Date) -> Statement {
  claim result.id == book.id and result.is_true_to(book, today)

  lines = reckoning.reckon(book, today)
  Statement {
    id: book.id,
    home: book.tenancy.home,
    tenant: account.name_of(db, book.tenant_id),
    agreement: Agreement(book),
    billed: book.tenancy.billed_months(today),
    unbilled: book.tenancy.unbilled_months(today),
    how_to_pay: db.settings.how_to_pay,
    is_landlord: access.is_landlord(user),
    today,
    currency: db.settings.currency,
    balance: reckoning.balance(book, lines, today),
    months: lines.months,
    charges: lines.charges,
    credited: book.tenancy.credited_months(today),
    payments: book.payments.map((number, payment) => payment_line(db, book, number, payment)),
    waiting: waiting_reports(db, book, today),
  }
}

// Says what would happen to the fees, before anything is saved. `number` is none for a new payment,
// and `transfer` is none for one that would be rejected.
export query preview(
  user: User,
  now: Now,
  db: State,
  id: Text,
  number: Int?,
  transfer: Transfer?,
) -> List<FeeChange> {
  book = access.book(db, user, id)
  previews.fee_changes(book, number else book.next_number(), transfer, db.settings.today(now))
}

pub fn waiting_reports(db: State, book: RentBook, today: Date) -> List<WaitingReport> {
  var reports = List<WaitingReport>()
  for number, payment in book.payments {
    if payment.latest.status is not :reported { continue }
    reports.push(WaitingReport {
      payment: payment_line(db, book, number, payment),
      tenant: account.name_of(db, book.tenant_id),
      home: book.tenancy.home,
      fee_changes: previews.fee_changes(book, number, payment.latest.transfer, today),
    })
  }

  reports
}

fn payment_line(db: State, book: RentBook, number: Int, payment: Payment) -> PaymentLine {
  var earlier = history(db, book, payment)
  latest = earlier.pop() else panic("a payment has an entry")
  PaymentLine {
    version: book.version_of(number, payment),
    earlier,
    latest,
    may_include_fees: not book.in_full(payment).was_reported_as_rent(),
  }
}

// All that the reader may see of what's been said about a payment, from its first statement on.
fn history(db: State, book: RentBook, payment: Payment) -> List<HistoryLine> {
  var lines = List<HistoryLine>()
  for stay in payment.moved_from.filter_map(id => book.elsewhere.get(id)?.payment) + [payment] {
    var said = (stay.earlier + [stay.latest]).map(entry => history_line(db, entry))
    if stay.moved_to is some(to) { said[said.size - 1].move = other_end(book, to) }
    if stay.moved_from.last() is some(from) {
      said[0].move = other_end(book, from)

      // That was the same move, from its other end.
      if book.elsewhere.has(from) { _ = lines.pop() }
    }

    lines += said
  }

  lines
}

fn other_end(book: RentBook, id: PaymentId) -> OtherEnd {
  stay = book.elsewhere.get(id) else return :another_tenants
  :known(stay.home, id.number)
}

fn history_line(db: State, entry: Entry) -> HistoryLine {
  Entry { status, transfer, note, author_id, at } = entry
  HistoryLine {
    status,
    transfer,
    note,
    author: account.name_of(db, author_id),
    day: db.settings.today(at),
  }
}
