// What the claims about access are written in.
part of access

pub spec fn may_see(user: User, tenant_id: Str) -> Bool {
  user.id == tenant_id or user.role >= Role.landlord.rank()
}

// The book has its tenancy and each of its payments just as they're saved, and no other payment.
pub spec fn is_as_saved(db: State, book: RentBook) -> Bool {
  db.holds_tenancy(book.id, book.tenant_id, book.tenancy)
    and book.payments.size == db.payments.count_in(:under(book.id))
    and (every number: Int {
      db.payments.row((book.id, number)) is none or book.payments.has(number)
    })
    and every number, payment in book.payments { db.holds_payment(book.id, number, payment) }
}

// A payment as it's saved, with its home, if the user may see that statement.
pub spec fn saved_stay(db: State, user: User, id: PaymentId) -> Stay? {
  tenancy = try open(user, try db.tenancies.row(id.tenancy_id))
  payment = try open(user, try db.payments.row((id.tenancy_id, id.number)))
  Stay { home: tenancy.home, payment }
}

// Of other statements, the book has just what its payments link to and the user may see.
pub spec fn has_stays_for(db: State, user: User, book: RentBook) -> Bool {
  ids = links(book.payments)
  identical(book.elsewhere, by_id(ids, ids.map(id => saved_stay(db, user, id))))
}

// The book has each payment that has moved as it's saved on its first statement.
pub spec fn has_origins(db: State, book: RentBook) -> Bool {
  every _, payment in book.payments {
    if payment.moved_from.first() is some(id) {
      book.elsewhere.get(id) is some(origin)
        and db.holds_payment(id.tenancy_id, id.number, origin.payment)
    }
  }
}

pub spec fn is_rising(numbers: [Int]) -> Bool {
  every i in 1..numbers.size { numbers[i - 1] < numbers[i] }
}
