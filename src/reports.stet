// How a tenant reports a payment, which counts for nothing until a landlord confirms it.
import calls { Seen }
import server/backend { Tx, User }
import server/private_rows { Private }
import ./access
import ./lookalikes { Candidate, has_lookalike }
import ./payment { Entry, Note, Payment, Transfer }
import ./rent_book { PaymentVersion, RentBook }
import ./state { State }

// These keep one tenant from burying everyone else's reports.
const max_waiting = 24
const max_withdrawn_in_a_day = 10

export mutation report(
  user: User,
  edit db: State,
  edit tx: Tx,
  tenancy_id: Text,
  transfer: Transfer,
  note: Note = "",
  is_separate: Bool = false,
) {
  claim if succeeds {
    db.adds_entry(old db, tenancy_id, (old db).next_number(tenancy_id), Entry {
      status: :reported,
      transfer,
      note,
      author_id: user.id,
      at: tx.now,
    })
  }

  // Money that may be here already is saved only once it's said to be separate.
  claim if succeeds and access.book_as_tenant(old db, user, tenancy_id) returns found {
    is_separate or not has_lookalike(found, Candidate { transfer })
  }

  // A tenant whose reports have all been decided can make another.
  claim if access.book_as_tenant(old db, user, tenancy_id) returns found
      and (every _, payment in found.payments { payment.latest.status is :confirmed | :rejected })
      and is_separate
      and found.tenancy.first_due <= transfer.arrived_on <= db.settings.today(tx.now) {
    succeeds
  }

  book = access.book_as_tenant(db, user, tenancy_id)
  check_not_flooding(book, tx.now)
  number = book.next_number()
  book.check_can_take(Candidate { transfer }, db.settings.today(tx.now), is_separate)

  latest = Entry { status: :reported, transfer, note, author_id: user.id, at: tx.now }
  db.payments.insert((book.id, number), Private(book.tenant_id, Payment { latest }))
}

export mutation withdraw(user: User, edit db: State, edit tx: Tx, seen: Seen<PaymentVersion>) {
  claim if succeeds {
    (old db).latest_entry(seen.value.tenancy_id, seen.value.number) is some(was)
      and was.status is :reported
      and db.adds_entry(old db, seen.value.tenancy_id, seen.value.number, Entry {
        ..was,
        status: :withdrawn,
        note: "",
        author_id: user.id,
        at: tx.now,
      })
  }

  book = access.book_as_tenant(db, user, seen.value.tenancy_id)
  payment = book.payment_as(seen)
  if payment.latest.status is not :reported {
    fail calls.invalid("Only a report that's still waiting can be withdrawn.")
  }

  entry = Entry { ..payment.latest, status: :withdrawn, note: "", author_id: user.id, at: tx.now }
  db.payments.put((book.id, seen.value.number), Private(book.tenant_id, payment.then(entry)))
}

fn check_not_flooding(book: RentBook, now: Moment) {
  entries = book.payments.map((_, payment) => payment.latest)
  if entries.count(it => it.status is :reported) >= max_waiting {
    fail calls.invalid(
      "You have {max_waiting} reports waiting. Ask your landlord to look at those first."
    )
  }

  if entries.count(it => it.status is :withdrawn and now - it.at < 24h) >= max_withdrawn_in_a_day {
    fail calls.invalid("You've withdrawn a lot of reports. You can report again in a day.")
  }
}
