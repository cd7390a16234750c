// How a landlord bills for something other than rent, and cancels that.
import calls
import server/backend { Staff, Tx }
import ../share/money { Amount }
import ./access
import ./payment { Reason }
import ./state { State }
import ./tenancies
import ./tenancy { Cancellation, Charge, Tenancy }

// A charge is always dated today, so that it can't take money which has already paid rent.
export mutation add(
  landlord: Staff,
  edit db: State,
  edit tx: Tx,
  id: Text,
  amount: Amount,
  reason: Reason,
) {
  claim if succeeds {
    db.tenancy_edit(old db, id) is some((was, now))
      and now.adds_charge(was, Charge { amount, reason, added_on: db.settings.today(tx.now) })
  }

  // Any tenancy can be charged, even one that has ended.
  claim if access.book_as_landlord(old db, old tx, landlord, id) returns _ { succeeds }

  book = access.book_as_landlord(db, tx, landlord, id)
  var tenancy = book.tenancy
  tenancy.charges.push(Charge { amount, reason, added_on: db.settings.today(tx.now) })
  tenancies.save(edit db, edit tx, book, tenancy)
}

// This can't be undone, for the same reason as a waiver. Charges are numbered from 1.
export mutation cancel(
  landlord: Staff,
  edit db: State,
  edit tx: Tx,
  id: Text,
  number: Int,
  reason: Reason,
) {
  claim if succeeds {
    db.tenancy_edit(old db, id) is some((was, now))
      and now.cancels(was, number, Cancellation { reason, day: db.settings.today(tx.now) })
  }

  claim if access.book_as_landlord(old db, old tx, landlord, id) returns found {
    succeeds
      == (found.tenancy.charges.get(number - 1) is some(named) and named.cancellation is none)
  }

  book = access.book_as_landlord(db, tx, landlord, id)
  var tenancy = book.tenancy
  if not 1 <= number <= tenancy.charges.size {
    fail calls.not_found("We couldn't find that charge.")
  }

  edit charge = tenancy.charges[number - 1]
  if charge.cancellation is not none {
    fail calls.invalid("That charge has already been cancelled.")
  }

  charge.cancellation = Cancellation { reason, day: db.settings.today(tx.now) }
  tenancies.save(edit db, edit tx, book, tenancy)
}
