// Who may see what. Queries and mutations get their rows from these functions. What only a landlord
// may do is in exports that take `Staff`.
part access_spec

import calls
import server/backend { Staff, Tx, User }
import server/private_rows { Private }
import ./payment { Payment, PaymentId }
import ./rent_book { RentBook, Stay }
import ./roles { Role }
import ./state { State }

pub fn is_landlord(user: User) -> Bool { roles.with_rank(user.role) is :landlord }

// Looks inside a private row, unless it's another tenant's.
pub fn open<T>(user: User, stored: Private<T>) -> read T? {
  from stored

  claim (result is not none) == (stored.owner == user.id or user.role >= Role.landlord.rank())

  stored.read(private_rows.read_as(if is_landlord(user) { stored.owner } else { user.id }))
}

fn missing() -> calls.CallError { calls.not_found("We couldn't find that tenancy.") }

// Another tenant's book gets the same answer as one that doesn't exist.
pub fn book(db: State, user: User, id: Str) -> RentBook {
  claim succeeds == (db.tenancies.row(id) is some(row) and may_see(user, row.owner))
  claim if succeeds { result.id == id and is_as_saved(db, result) }
  claim if succeeds { is_rising(result.payments.keys()) }
  claim if succeeds { has_stays_for(db, user, result) }
  claim if succeeds and is_landlord(user) { has_origins(db, result) }
  claim if fails refusal { identical(refusal, missing()) }

  stored = db.tenancies.get(id) else fail missing()
  tenancy = open(user, stored) else fail missing()
  var payments = Map<Int, Payment>()
  keys = db.payments.keys_in(:under(id))
  for at, key in keys {
    invariant payments.keys() == keys[..at].map(it => it.1)
    invariant every number, payment in payments { db.holds_payment(id, number, payment) }

    prove every j in 0..at { keys[j].1 != key.1 }
    prove not payments.has(key.1)
    saved = db.payments.get(key) else panic("the table has just listed that key")
    payments[key.1] = open(user, saved) else panic("a payment is its tenancy's tenant's")
  }

  ids = links(payments)
  RentBook {
    id,
    tenant_id: stored.owner,
    tenancy,
    payments,
    elsewhere: by_id(ids, stays(db, user, ids)),
  }
}

// Everywhere that these payments have moved from or to, each once.
pub fn links(payments: Map<Int, Payment>) -> List<PaymentId> {
  claim every _, payment in payments {
    every id in payment.moved_from { result.has(id) }
  }

  var ids = Set<PaymentId>()
  for _, payment in payments {
    invariant every number, done in payments {
      _rest.has(number) or every id in done.moved_from { ids.has(id) }
    }

    spec known = ids
    for at, id in payment.moved_from {
      invariant every other: PaymentId {
        if known.has(other) or payment.moved_from[..at].has(other) { ids.has(other) }
      }

      ids.add(id)
    }

    if payment.moved_to is some(id) { ids.add(id) }
  }

  ids.keys()
}

fn stays(db: State, user: User, ids: [PaymentId]) -> List<Stay?> {
  claim identical(result, ids.map(id => saved_stay(db, user, id)))
  claim if is_landlord(user) {
    every i, id in ids {
      result[i] is some(found) and db.holds_payment(id.tenancy_id, id.number, found.payment)
    }
  }

  ids.map(id => stay(db, user, id))
}

fn stay(db: State, user: User, id: PaymentId) -> Stay? {
  claim identical(result, saved_stay(db, user, id))
  claim if is_landlord(user) {
    result is some(found) and db.holds_payment(id.tenancy_id, id.number, found.payment)
  }

  tenancy = db.tenancies.get(id.tenancy_id) else panic("a tenancy with payments isn't deleted")
  payment = db.payments.get((id.tenancy_id, id.number)) else panic("no payment is ever removed")
  Stay { home: (try open(user, tenancy)).home, payment: try open(user, payment) }
}

pub fn by_id(ids: [PaymentId], found: [Stay?]) -> Map<PaymentId, Stay> {
  proved require ids.size == found.size
  claim every i, id in ids { found[i] is none or result.has(id) }
  claim every id, kept in result {
    any i in 0..ids.size { ids[i] == id and identical(found[i], some(kept)) }
  }

  var map = Map<PaymentId, Stay>()
  for i, id in ids {
    if found[i] is some(seen) { map[id] = seen }
  }

  map
}

// A book that the user may report a payment in.
pub fn book_as_tenant(db: State, user: User, id: Str) -> RentBook {
  claim succeeds == (db.tenancies.row(id)?.owner == user.id)
  claim if succeeds {
    result.id == id and result.tenant_id == user.id and is_as_saved(db, result)
  }

  found = book(db, user, id)
  if found.tenant_id != user.id { fail calls.forbidden("Only the tenant can do that.") }
  found
}

// A book that the landlord may change.
pub fn book_as_landlord(db: State, tx: Tx, landlord: Staff, id: Str) -> RentBook {
  claim if succeeds {
    result.id == id and result.tenant_id != tx.user_id and is_as_saved(db, result)
  }

  claim if succeeds { has_origins(db, result) }

  user = User.of_staff(landlord)
  if not is_landlord(user) { panic("staff are landlords") }
  found = book(db, user, id)
  if found.tenant_id == tx.user_id { fail calls.forbidden("You can't manage your own tenancy.") }
  found
}

// The tenancies in which the user is the tenant, oldest first.
pub fn own_ids(db: State, user: User) -> List<Text> {
  claim every id: Text { result.has(id) == (db.tenancies.row(id)?.owner == user.id) }
  claim every i in 1..result.size { result[i - 1] < result[i] }

  db.tenancies.all_with_key(it => it.tenant, user.id).keys()
}

pub fn own_books(db: State, user: User) -> List<RentBook> {
  spec ids = own_ids(db, user)
  claim succeeds and result.size == ids.size and every i, own in result {
    own.id == ids[i] and own.tenant_id == user.id and identical(own, book(db, user, own.id))
  }

  own_ids(db, user).map(id => book(db, user, id))
}

// Every tenant's books, or none unless the user is a landlord.
pub fn all_books(db: State, user: User) -> List<RentBook>? {
  if not is_landlord(user) { return none }
  db.tenancies.all().keys().map(id => book(db, user, id))
}
