// How a landlord forgives a fee.
import calls
import time { YearMonth }
import server/backend { Staff, Tx }
import ./access
import ./payment { Reason }
import ./reckoning
import ./state { State }
import ./tenancies
import ./tenancy { Tenancy, Waiver }

// This can't be undone. Whatever had been paid for the fee moves on to rent, so bringing the fee
// back could make a later month late.
export mutation waive(
  landlord: Staff,
  edit db: State,
  edit tx: Tx,
  id: Text,
  month: YearMonth,
  reason: Reason,
) {
  claim if succeeds {
    db.tenancy_edit(old db, id) is some((was, now))
      and identical(now, Tenancy { ..was, waivers: now.waivers })
      and now.waivers == was.waivers + [Waiver { month, reason }]
  }

  book = access.book_as_landlord(db, tx, landlord, id)
  months = reckoning.reckon(book, db.settings.today(tx.now)).months
  if not months.any(line => line.month == month and line.fee > 0) {
    fail calls.invalid("That month has no fee to waive.")
  }

  var tenancy = book.tenancy
  tenancy.waivers.push(Waiver { month, reason })
  tenancies.save(edit db, edit tx, book, tenancy)
}
