// How a landlord sets up a tenancy and changes it.
import calls { Edit, Seen }
import email { Email }
import time { Date, YearMonth }
import server/backend { After, Staff, Tx, User }
import server/private_rows { Private }
import ./access
import ./account { UserName }
import ./account_mail { CanSend }
import ./notice_period
import ./notices
import ./people
import ./rent_book { RentBook }
import ./state { State }
import ./tenancy { Home, Tenancy, Terms, TermsChange }

pub data NewTenancy { name: UserName, email: Email, home: Home, first_due: Date, terms: Terms }
pub data TenancyLink { key id: Text, home: Text }

// The terms that a tenancy has had, oldest first, and when it ends.
pub data Agreement { id: Text, first_due: Date, periods: List<TermsChange>, last_month: YearMonth? }

pub fn Agreement.new(book: RentBook) -> Agreement {
  tenancy = book.tenancy
  first = TermsChange { month: tenancy.first_month(), terms: tenancy.first_terms }
  Agreement {
    id: book.id,
    first_due: tenancy.first_due,
    periods: [first] + tenancy.changes,
    last_month: tenancy.last_month,
  }
}

// A tenant's own tenancies, newest first.
export query mine(user: User, db: State) -> List<TenancyLink> {
  access.own_books(db, user)
    .reversed()
    .map(book => TenancyLink { id: book.id, home: book.tenancy.home })
}

// Adds a tenancy, invites its tenant if they're new, and returns its id.
export mutation add(_: Staff, tenancy: NewTenancy) -> After<Letting, Text> {
  After(Letting { tenancy, can_send: account_mail.check_can_send() })
}

data Letting { tenancy: NewTenancy, can_send: CanSend }

Letting is backend.Change {
  fn save(self, landlord: Staff, edit db: State, edit tx: Tx) -> Text {
    NewTenancy { name, email: address, home, first_due, terms } = @tenancy
    check_first_due(first_due, db.settings.today(tx.now))
    tenant_id =
      people.find_or_invite_tenant(landlord, edit db, edit tx, name, "{address}", @can_send)
    id = tx.new_id()
    tenancy = Tenancy { home, first_due, first_terms: terms }
    db.tenancies.insert(id, Private(tenant_id, tenancy))
    id
  }
}

export mutation set_terms(
  landlord: Staff,
  edit db: State,
  edit tx: Tx,
  seen: Seen<Agreement>,
  month: YearMonth,
  terms: Terms,
) {
  claim if succeeds {
    db.tenancy_edit(old db, seen.value.id) is some((was, now))
      and identical(now, Tenancy { ..was, first_terms: now.first_terms, changes: now.changes })
      and (db.payments.count_in(:under(seen.value.id)) == 0
        or not now.is_harsher_than(was, db.settings.today(tx.now)))
  }

  book = access.book_as_landlord(db, tx, landlord, seen.value.id)
  seen.check_unchanged(Agreement(book))
  today = db.settings.today(tx.now)
  if not book.tenancy.bills(today).any(bill => bill.month == month) {
    fail calls.invalid("Choose one of this tenancy's months.", field: "month")
  }

  var tenancy = book.tenancy
  tenancy.set_terms(month, terms)
  if book.payments.size > 0 and tenancy.is_harsher_than(book.tenancy, today) {
    fail calls.invalid("That month is already due, so its terms can only be eased.", field: "month")
  }

  if notice_period.first_left_short(book, tenancy, today) is some(bill) {
    fail calls.invalid(
      "The rent that's due on {bill.due} is paid in full, and these terms would leave some of it unpaid. That takes more than {notice_period.days_of_notice} days' notice.",
      field: "month",
    )
  }

  save(edit db, edit tx, book, tenancy)
}

// Sets the last month that's billed. With none, the tenancy runs on.
export mutation set_last_month(
  landlord: Staff,
  edit db: State,
  edit tx: Tx,
  seen: Seen<Agreement>,
  last_month: YearMonth?,
) {
  claim if succeeds {
    db.tenancy_edit(old db, seen.value.id) is some((was, now))
      and now.changes_last_month(was, last_month, db.settings.today(tx.now))
  }

  book = access.book_as_landlord(db, tx, landlord, seen.value.id)
  seen.check_unchanged(Agreement(book))
  today = db.settings.today(tx.now)
  if last_month is some(month) and not book.tenancy.possible_months(today).has(month) {
    fail calls.invalid("Choose one of this tenancy's months.", field: "last_month")
  }

  var tenancy = book.tenancy
  tenancy.set_last_month(last_month, today)
  save(edit db, edit tx, book, tenancy)
}

export mutation rename(
  landlord: Staff,
  edit db: State,
  edit tx: Tx,
  id: Text,
  change: Edit<Home>,
) -> Home {
  book = access.book_as_landlord(db, tx, landlord, id)
  home = change.over(book.tenancy.home)
  save(edit db, edit tx, book, Tenancy { ..book.tenancy, home })
  home
}

// For a tenancy that was added by mistake.
export mutation delete(landlord: Staff, edit db: State, edit tx: Tx, seen: Seen<Agreement>) {
  book = access.book_as_landlord(db, tx, landlord, seen.value.id)
  seen.check_unchanged(Agreement(book))
  if book.payments.size > 0 {
    fail calls.invalid("This tenancy has payments, so it can be ended but not deleted.")
  }

  db.tenancies.remove(book.id)
}

pub fn save(edit db: State, edit tx: Tx, book: RentBook, take tenancy: Tenancy) {
  proved require access.is_as_saved(db, book)

  // New terms leave no paid month short without notice.
  proved require (identical(tenancy.first_terms, book.tenancy.first_terms)
      and identical(tenancy.changes, book.tenancy.changes))
    or notice_period.stays_paid(book, tenancy, db.settings.today(tx.now))
  claim db.tenancy_edit(old db, book.id) is some((was, now))
    and identical(was, book.tenancy)
    and identical(now, tenancy)

  notices.queue_changes(edit tx, book, tenancy)
  db.tenancies.put(book.id, Private(book.tenant_id, tenancy))
}

// A slip in the year would otherwise make a statement of thousands of months.
fn check_first_due(first_due: Date, today: Date) {
  if not -120 <= today.months_until(first_due) <= 12 {
    fail calls.invalid("Choose a day in the last ten years or the coming year.", field: "first_due")
  }
}
