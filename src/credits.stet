// How a landlord takes something off one month's rent.
import calls
import time { Date, YearMonth }
import server/backend { Now, Staff, Tx, User }
import ../share/money { Amount, Money }
import ./access
import ./payment { Reason }
import ./previews { FeeChange }
import ./state { State }
import ./tenancies
import ./tenancy { Credit, Tenancy }

// This can't be undone. The money that it frees moves on, so taking it back could make a month
// late.
export mutation give(
  landlord: Staff,
  edit db: State,
  edit tx: Tx,
  id: Text,
  month: YearMonth,
  amount: Amount,
  reason: Reason,
) {
  claim if succeeds {
    db.tenancy_edit(old db, id) is some((was, now)) and now.adds_credit(was, Credit {
      month,
      amount,
      reason,
      given_on: db.settings.today(tx.now),
    })
  }

  // It's accepted just when its month is billed, and has that much rent left after its credits.
  claim if access.book_as_landlord(old db, old tx, landlord, id) returns found {
    succeeds == found.tenancy.has_room_for(month, amount, db.settings.today(tx.now))
  }

  book = access.book_as_landlord(db, tx, landlord, id)
  today = db.settings.today(tx.now)
  left = rent_to_credit(book.tenancy, month, today)
  if amount > left {
    fail calls.invalid("That month has only {left} of rent left to credit.", field: "amount")
  }

  var tenancy = book.tenancy
  tenancy.credits.push(Credit { month, amount, reason, given_on: today })
  tenancies.save(edit db, edit tx, book, tenancy)
}

// The fees that a credit would remove, or else the rent that its month has left.
pub type Outlook = accepted(List<FeeChange>) | too_much(Money)

// Says what a credit would do, before it's given.
export query preview(
  landlord: Staff,
  now: Now,
  db: State,
  id: Text,
  month: YearMonth,
  amount: Amount,
) -> Outlook {
  (book, today) = (access.book(db, User.of_staff(landlord), id), db.settings.today(now))
  left = rent_to_credit(book.tenancy, month, today)
  if amount > left { return :too_much(left) }

  var tenancy = copy book.tenancy
  tenancy.credits.push(Credit { month, amount, reason: "Preview", given_on: today })
  :accepted(previews.fee_changes_under(book, tenancy, today))
}

fn rent_to_credit(tenancy: Tenancy, month: YearMonth, today: Date) -> Money {
  tenancy.bills(today).first_where(it => it.month == month)?.rent
    else fail calls.invalid("Choose one of this tenancy's months.", field: "month")
}
