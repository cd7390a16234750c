// Who may see what. Queries and mutations get their rows from these functions. What only a landlord
// may do is in exports that take `Staff`.
import calls
import server/backend { Staff, Tx, User }
import server/private_rows { Private }
import ./payment { Payment, PaymentId }
import ./rent_book { RentBook, Stay }
import ./roles { Role }
import ./state { State }

pub fn is_landlord(user: User) -> Bool { roles.with_rank(user.role) is :landlord }

// Looks inside a private row, unless it's another tenant's.
pub fn open<T>(user: User, stored: Private<T>) -> read T? {
  from stored

  claim (result is not none) == (stored.owner == user.id or user.role >= Role.landlord.rank())

  stored.read(private_rows.read_as(if is_landlord(user) { stored.owner } else { user.id }))
}

pub spec fn may_see(user: User, tenant_id: Str) -> Bool {
  user.id == tenant_id or user.role >= Role.landlord.rank()
}

// The book has its tenancy and each of its payments just as they're saved, and no other payment.
pub spec fn is_as_saved(db: State, book: RentBook) -> Bool {
  db.holds_tenancy(book.id, book.tenant_id, book.tenancy)
    and book.payments.size == db.payments.count_in(:under(book.id))
    and (every number: Int {
      db.payments.row((book.id, number)) is none or book.payments.has(number)
    })
    and every number, payment in book.payments { db.holds_payment(book.id, number, payment) }
}

pub spec fn is_rising(numbers: [Int]) -> Bool {
  every i in 1..numbers.size { numbers[i - 1] < numbers[i] }
}

fn missing() -> calls.CallError { calls.not_found("We couldn't find that tenancy.") }

// Another tenant's book gets the same answer as one that doesn't exist.
pub fn book(db: State, user: User, id: Str) -> RentBook {
  claim succeeds == (db.tenancies.row(id) is some(row) and may_see(user, row.owner))
  claim if succeeds { result.id == id and is_as_saved(db, result) }
  claim if succeeds { is_rising(result.payments.keys()) }
  claim if fails refusal { identical(refusal, missing()) }

  stored = db.tenancies.get(id) else fail missing()
  tenancy = open(user, stored) else fail missing()
  var payments = Map<Int, Payment>()
  keys = db.payments.keys_in(:under(id))
  for at, key in keys {
    invariant payments.keys() == keys[..at].map(it => it.1)
    invariant every number, payment in payments { db.holds_payment(id, number, payment) }

    prove every j in 0..at { keys[j].1 != key.1 }
    prove not payments.has(key.1)
    saved = db.payments.get(key) else panic("the table has just listed that key")
    payments[key.1] = open(user, saved) else panic("a payment is its tenancy's tenant's")
  }

  RentBook { id, tenant_id: stored.owner, tenancy, elsewhere: stays(db, user, payments), payments }
}

// Follows the payments' moves to each statement that the user may see.
fn stays(db: State, user: User, payments: Map<Int, Payment>) -> Map<PaymentId, Stay> {
  var found = Map<PaymentId, Stay>()
  for id in links(payments) {
    if stay(db, user, id) is some(seen) { found[id] = seen }
  }

  found
}

fn links(payments: Map<Int, Payment>) -> List<PaymentId> {
  var ids = Set<PaymentId>()
  for _, payment in payments {
    for id in payment.moved_from { ids.add(id) }
    if payment.moved_to is some(id) { ids.add(id) }
  }

  ids.keys()
}

fn stay(db: State, user: User, id: PaymentId) -> Stay? {
  tenancy = try db.tenancies.get(id.tenancy_id)
  payment = try db.payments.get((id.tenancy_id, id.number))
  Stay { home: (try open(user, tenancy)).home, payment: try open(user, payment) }
}

// A book that the user may report a payment in.
pub fn book_as_tenant(db: State, user: User, id: Str) -> RentBook {
  claim succeeds == (db.tenancies.row(id)?.owner == user.id)
  claim if succeeds {
    result.id == id and result.tenant_id == user.id and is_as_saved(db, result)
  }

  found = book(db, user, id)
  if found.tenant_id != user.id { fail calls.forbidden("Only the tenant can do that.") }
  found
}

// A book that the landlord may change.
pub fn book_as_landlord(db: State, tx: Tx, landlord: Staff, id: Str) -> RentBook {
  claim if succeeds {
    result.id == id and result.tenant_id != tx.user_id and is_as_saved(db, result)
  }

  found = book(db, User.of_staff(landlord), id)
  if found.tenant_id == tx.user_id { fail calls.forbidden("You can't manage your own tenancy.") }
  found
}

// The tenancies in which the user is the tenant, oldest first.
pub fn own_ids(db: State, user: User) -> List<Text> {
  claim every id: Text { result.has(id) == (db.tenancies.row(id)?.owner == user.id) }
  claim every i in 1..result.size { result[i - 1] < result[i] }

  db.tenancies.all_with_key(it => it.tenant, user.id).keys()
}

pub fn own_books(db: State, user: User) -> List<RentBook> {
  spec ids = own_ids(db, user)
  claim succeeds and result.size == ids.size and every i, own in result {
    own.id == ids[i] and own.tenant_id == user.id and identical(own, book(db, user, own.id))
  }

  own_ids(db, user).map(id => book(db, user, id))
}

// Every tenant's books, or none unless the user is a landlord.
pub fn all_books(db: State, user: User) -> List<RentBook>? {
  if not is_landlord(user) { return none }
  db.tenancies.all().keys().map(id => book(db, user, id))
}
