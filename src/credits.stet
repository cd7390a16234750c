// How a landlord takes something off one month's rent.
import calls
import time { YearMonth }
import server/backend { Staff, Tx }
import ../share/money { Amount }
import ./access
import ./payment { Reason }
import ./state { State }
import ./tenancies
import ./tenancy { Credit, Tenancy }

// This can't be undone. The money that it frees moves on, so taking it back could make a month
// late.
export mutation give(
  landlord: Staff,
  edit db: State,
  edit tx: Tx,
  id: Text,
  month: YearMonth,
  amount: Amount,
  reason: Reason,
) {
  claim if succeeds {
    db.tenancy_edit(old db, id) is some((was, now))
      and identical(now, Tenancy { ..was, credits: now.credits })
      and now.credits
        == was.credits + [Credit { month, amount, reason, given_on: db.settings.today(tx.now) }]
  }

  // It's accepted just when its month is billed, and has that much rent left after its credits.
  claim if access.book_as_landlord(old db, old tx, landlord, id) returns found {
    succeeds == found.tenancy.has_room_for(month, amount, db.settings.today(tx.now))
  }

  book = access.book_as_landlord(db, tx, landlord, id)
  today = db.settings.today(tx.now)
  bill = book.tenancy.bills(today).first_where(it => it.month == month)
    else fail calls.invalid("Choose one of this tenancy's months.", field: "month")
  if amount > bill.rent {
    fail calls.invalid("That month has only {bill.rent} of rent left to credit.", field: "amount")
  }

  var tenancy = book.tenancy
  tenancy.credits.push(Credit { month, amount, reason, given_on: today })
  tenancies.save(edit db, edit tx, book, tenancy)
}
