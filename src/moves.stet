// How a landlord moves a payment to the statement that it was meant for.
part lemmas/new_payment/after_move

import calls { CallError, Seen }
import time { Date }
import server/backend { Staff, Tx, User }
import server/private_rows { Private }
import ./access
import ./account
import ./lookalikes { Candidate, has_lookalike_on_moving }
import ./notices
import ./payment { Entry, Payment, PaymentId, Reason, Transfer }
import ./reckoning
import ./rent_book { PaymentVersion, RentBook }
import ./state { State }

pub data Destination {
  key id: Text,
  home: Text,
  tenant: Text,
  first_due: Date,
  is_same_tenant: Bool,
}

// Every tenancy but this one, with its tenant's others first.
export query destinations(landlord: Staff, db: State, id: Text) -> List<Destination> {
  user = User.of_staff(landlord)
  source = access.book(db, user, id)
  books = access.all_books(db, user) else panic("staff are landlords")
  others = books.filter(it => it.id != id).map(book => Destination {
    id: book.id,
    home: book.tenancy.home,
    tenant: account.name_of(db, book.tenant_id),
    first_due: book.tenancy.first_due,
    is_same_tenant: book.tenant_id == source.tenant_id,
  })

  others.sorted_by(it => (not it.is_same_tenant, it.home[..]))
}

// Both statements are saved in this one change, so neither is kept without the other.
export mutation move(
  landlord: Staff,
  edit db: State,
  edit tx: Tx,
  seen: Seen<PaymentVersion>,
  destination_id: Text,
  reason: Reason,
  is_separate: Bool = false,
) {
  spec moving = PaymentId { tenancy_id: seen.value.tenancy_id, number: seen.value.number }

  claim if succeeds {
    (old db).latest_entry(moving.tenancy_id, moving.number) is some(was)
      and db.moves(old db, moving, destination_id, Entry {
        status: :confirmed,
        transfer: was.transfer,
        note: reason,
        author_id: landlord.id,
        at: tx.now,
      })
  }

  // It counts from the day that it arrived, so that isn't in the future.
  claim if succeeds and (old db).latest_entry(moving.tenancy_id, moving.number) is some(was) {
    was.transfer.arrived_on <= db.settings.today(tx.now)
  }

  // No money is counted twice, and none is lost.
  claim if succeeds { db.cents_added(old db) == 0 }

  // Money that may be there already is moved only once it's said to be separate.
  claim if succeeds
      and access.book_as_landlord(old db, old tx, landlord, moving.tenancy_id) returns here
      and access.book_as_landlord(old db, old tx, landlord, destination_id) returns there {
    here.payments.get(moving.number) is some(found)
      and (is_separate or not has_lookalike_on_moving(there, found))
  }

  // A confirmed payment can go to any other tenancy that had begun when it arrived.
  claim if access.book_as_landlord(old db, old tx, landlord, moving.tenancy_id) returns here
      and access.book_as_landlord(old db, old tx, landlord, destination_id) returns there
      and here.id != there.id
      and here.payments.get(moving.number) is some(found)
      and found.latest.status is :confirmed
      and found.earlier.size == seen.value.revision
      and there.tenancy.first_due <= found.latest.transfer.arrived_on <= db.settings.today(tx.now)
      and (is_separate or not has_lookalike_on_moving(there, found)) {
    succeeds
  }

  source = access.book_as_landlord(db, tx, landlord, seen.value.tenancy_id)
  payment = source.payment_as(seen)
  if payment.latest.status is not :confirmed {
    fail calls.invalid("Only a payment that counts on this statement can be moved.")
  }

  if destination_id == source.id { fail calls.invalid("Choose another tenancy.") }
  destination = access.book_as_landlord(db, tx, landlord, destination_id)
  candidate = Candidate { transfer: payment.latest.transfer, moved_from: payment.moved_from }
  destination.check_can_take(candidate, db.settings.today(tx.now), is_separate) catch refusal {
    // The landlord is looking at another statement, so this says which one it's about.
    message = "{destination.tenancy.home}: {refusal.message}"
    fail CallError { ..refusal, message, field: none }
  }

  entry = Entry { ..payment.latest, note: reason, author_id: landlord.id, at: tx.now }
  save(edit db, edit tx, source, seen.value.number, payment, destination, entry)
}

fn save(
  edit db: State,
  edit tx: Tx,
  source: RentBook,
  number: Int,
  payment: Payment,
  destination: RentBook,
  entry: Entry,
) {
  proved require db.holds_payment(source.id, number, payment) and source.id != destination.id
  proved require payment.latest.status is :confirmed and entry.status is :confirmed
  proved require entry.transfer == payment.latest.transfer
  proved require destination.payments.size + 1 == db.next_number(destination.id)
  claim db.moves(old db, PaymentId { tenancy_id: source.id, number }, destination.id, entry)
  claim db.cents_added(old db) == 0

  from = PaymentId { tenancy_id: source.id, number }
  to = PaymentId { tenancy_id: destination.id, number: destination.next_number() }
  left = Payment { ..payment.then(Entry { ..entry, status: :moved }), moved_to: to }
  arrived = Payment { latest: entry, moved_from: payment.moved_from + [from], moved_to: none }
  notices.queue(edit tx, source, from.number, left)
  notices.queue(edit tx, destination, to.number, arrived)
  db.payments.put((from.tenancy_id, from.number), Private(source.tenant_id, left))
  db.payments.insert((to.tenancy_id, to.number), Private(destination.tenant_id, arrived))
}
