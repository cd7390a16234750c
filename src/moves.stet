// How a landlord moves a payment to the statement that it was meant for.
import calls { CallError, Seen }
import time { Date }
import server/backend { Staff, Tx, User }
import server/private_rows { Private }
import ./access
import ./account
import ./notices
import ./payment { Entry, Payment, PaymentId, Reason, Transfer }
import ./rent_book { PaymentVersion, RentBook }
import ./state { State }

pub data Destination {
  key id: Text,
  home: Text,
  tenant: Text,
  first_due: Date,
  is_same_tenant: Bool,
}

// Every tenancy but this one, with its tenant's others first.
export query destinations(landlord: Staff, db: State, id: Text) -> List<Destination> {
  user = User.of_staff(landlord)
  source = access.book(db, user, id)
  books = access.all_books(db, user) else panic("staff are landlords")
  others = books.filter(it => it.id != id).map(book => Destination {
    id: book.id,
    home: book.tenancy.home,
    tenant: account.name_of(db, book.tenant_id),
    first_due: book.tenancy.first_due,
    is_same_tenant: book.tenant_id == source.tenant_id,
  })

  others.sorted_by(it => (not it.is_same_tenant, it.home[..]))
}

// Both statements are saved in this one change, so neither is kept without the other.
export mutation move(
  landlord: Staff,
  edit db: State,
  edit tx: Tx,
  seen: Seen<PaymentVersion>,
  destination_id: Text,
  reason: Reason,
  is_separate: Bool = false,
) {
  source = access.book_as_landlord(db, tx, landlord, seen.value.tenancy_id)
  payment = source.payment_as(seen)
  if payment.latest.status is not :confirmed {
    fail calls.invalid("Only a payment that counts on this statement can be moved.")
  }

  if destination_id == source.id { fail calls.invalid("Choose another tenancy.") }
  destination = access.book_as_landlord(db, tx, landlord, destination_id)
  check_can_take(destination, payment.latest.transfer, db.settings.today(tx.now), is_separate)

  from = PaymentId { tenancy_id: source.id, number: seen.value.number }
  to = PaymentId { tenancy_id: destination.id, number: destination.next_number() }
  entry = Entry { ..payment.latest, note: reason, author_id: landlord.id, at: tx.now }
  left = Payment { ..payment.then(Entry { ..entry, status: :moved }), moved_to: to }
  arrived = Payment { latest: entry, moved_from: payment.moved_from + [from], moved_to: none }
  notices.queue(edit tx, source, from.number, left)
  notices.queue(edit tx, destination, to.number, arrived)
  db.payments.put((source.id, from.number), Private(source.tenant_id, left))
  db.payments.insert((destination.id, to.number), Private(destination.tenant_id, arrived))
}

// These are the checks on a payment that's recorded. The landlord is looking at another statement,
// so a refusal says which one it's about.
fn check_can_take(book: RentBook, transfer: Transfer, today: Date, is_separate: Bool) {
  {
    book.check_date(transfer.arrived_on, today)
    if not is_separate {
      book.check_is_new(book.next_number(), transfer, [:reported, :confirmed])
    }
  } catch refusal {
    fail CallError { ..refusal, message: "{book.tenancy.home}: {refusal.message}", field: none }
  }
}
