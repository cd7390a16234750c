// How a landlord says what money arrived, and when.
import calls { Seen }
import server/backend { Staff, Tx }
import server/private_rows { Private }
import ./access
import ./lookalikes { Candidate, has_lookalike, has_lookalike_on_confirming }
import ./notices
import ./payment { Entry, Note, Payment, Reason, Transfer }
import ./rent_book { PaymentVersion, RentBook }
import ./state { State }

// Records a payment that the tenant hasn't reported, such as cash at the door.
export mutation record(
  landlord: Staff,
  edit db: State,
  edit tx: Tx,
  tenancy_id: Text,
  transfer: Transfer,
  note: Note = "",
  is_separate: Bool = false,
) {
  claim if succeeds {
    db.adds_entry(old db, tenancy_id, (old db).next_number(tenancy_id), Entry {
      status: :confirmed,
      transfer,
      note,
      author_id: landlord.id,
      at: tx.now,
    })
  }

  // Money that may be here already is saved only once it's said to be separate.
  claim if succeeds
      and access.book_as_landlord(old db, old tx, landlord, tenancy_id) returns found {
    is_separate or not has_lookalike(found, Candidate { transfer })
  }

  book = access.book_as_landlord(db, tx, landlord, tenancy_id)
  number = book.next_number()
  prove number == db.next_number(tenancy_id) and book.id == tenancy_id
  book.check_can_take(Candidate { transfer }, db.settings.today(tx.now), is_separate)

  latest = Entry { status: :confirmed, transfer, note, author_id: landlord.id, at: tx.now }
  notices.queue(edit tx, book, number, Payment { latest })
  db.payments.insert((book.id, number), Private(book.tenant_id, Payment { latest }))
}

// Makes a payment count as `transfer`. That confirms a report, or corrects it or an earlier
// decision.
export mutation confirm(
  landlord: Staff,
  edit db: State,
  edit tx: Tx,
  seen: Seen<PaymentVersion>,
  transfer: Transfer,
  note: Note = "",
  is_separate: Bool = false,
) {
  claim if succeeds {
    db.adds_entry(old db, seen.value.tenancy_id, seen.value.number, Entry {
      status: :confirmed,
      transfer,
      note,
      author_id: landlord.id,
      at: tx.now,
    })
  }

  claim if succeeds {
    (old db).latest_entry(seen.value.tenancy_id, seen.value.number)?.status != :moved
  }

  claim if succeeds {
    db.keeps_to_report(old db, seen.value.tenancy_id, seen.value.number)
  }

  // Money that may count already is counted again only once it's said to be separate.
  claim if succeeds
      and access.book_as_landlord(old db, old tx, landlord, seen.value.tenancy_id) returns found {
    found.payments.has(seen.value.number)
      and (is_separate or not has_lookalike_on_confirming(found, seen.value.number, transfer))
  }

  // A waiting or rejected payment can be confirmed as it stands, however long ago it was entered.
  claim if access.book_as_landlord(old db, old tx, landlord, seen.value.tenancy_id) returns found
      and found.payments.get(seen.value.number) is some(uncounted)
      and uncounted.latest.status is :reported | :rejected
      and uncounted.latest.transfer == transfer
      and uncounted.earlier.size == seen.value.revision
      and (is_separate or not has_lookalike_on_confirming(found, seen.value.number, transfer))
      and transfer.arrived_on <= db.settings.today(tx.now) {
    succeeds
  }

  book = access.book_as_landlord(db, tx, landlord, seen.value.tenancy_id)
  (number, payment) = (seen.value.number, book.payment_as(seen))
  in_full = book.in_full(payment)
  check_can_confirm(in_full, transfer, note)
  was_accepted = in_full.has_been_dated(transfer.arrived_on)
  candidate = Candidate { transfer, number, moved_from: payment.moved_from }
  book.check_can_take(candidate, db.settings.today(tx.now), is_separate, was_accepted: was_accepted)

  entry = Entry { status: :confirmed, transfer, note, author_id: landlord.id, at: tx.now }
  save(edit db, edit tx, book, number, payment, entry)
}

// For money that never came, or a confirmed payment that has bounced.
export mutation reject(
  landlord: Staff,
  edit db: State,
  edit tx: Tx,
  seen: Seen<PaymentVersion>,
  reason: Reason,
) {
  claim if succeeds {
    (old db).latest_entry(seen.value.tenancy_id, seen.value.number) is some(was)
      and db.adds_entry(old db, seen.value.tenancy_id, seen.value.number, Entry {
        ..was,
        status: :rejected,
        note: reason,
        author_id: landlord.id,
        at: tx.now,
      })
  }

  book = access.book_as_landlord(db, tx, landlord, seen.value.tenancy_id)
  payment = book.payment_as(seen)
  if payment.latest.status is :withdrawn | :rejected | :moved {
    fail calls.invalid("That payment has already been {payment.latest.status.name}.")
  }

  entry = Entry {
    ..payment.latest,
    status: :rejected,
    note: reason,
    author_id: landlord.id,
    at: tx.now,
  }

  save(edit db, edit tx, book, seen.value.number, payment, entry)
}

fn check_can_confirm(payment: Payment, transfer: Transfer, note: Str) {
  claim if succeeds { not payment.is_raised_above_report(transfer) }
  claim if succeeds { payment.latest.status is not :moved }

  latest = payment.latest
  if latest.status is :withdrawn { fail calls.invalid("The tenant has withdrawn that report.") }
  if latest.status is :moved { fail calls.invalid("That payment has already been moved.") }

  if latest.status is :confirmed and transfer == latest.transfer {
    fail calls.invalid("That payment is already confirmed, with this amount and date.")
  }

  if payment.is_raised_above_report(transfer) {
    if payment.was_reported_as_rent() {
      fail calls.invalid(
        "The tenant reported this as rent, so it can't go toward fees and charges."
      )
    }

    reported = payment.first().transfer.for_fees_or_zero()
    fail calls.invalid(
      "The tenant reported {reported} for fees and charges, so you can't raise it above that.",
      field: "for_fees",
    )
  }

  if transfer != latest.transfer and note.is_blank() {
    fail calls.invalid("Tell the tenant why you've changed it.", field: "note")
  }
}

// Adds a decision to the history of a payment that's already saved.
fn save(
  edit db: State,
  edit tx: Tx,
  book: RentBook,
  number: Int,
  payment: Payment,
  take decision: Entry,
) {
  proved require db.holds_payment(book.id, number, payment)
  proved require db.is_within_report(payment, decision.transfer)
  claim db.adds_entry(old db, book.id, number, decision)
  claim db.keeps_to_report(old db, book.id, number)

  decided = payment.then(decision)
  notices.queue(edit tx, book, number, decided)
  db.payments.put((book.id, number), Private(book.tenant_id, decided))
}
