// A tenant's own books are the same in two States that differ only in other people's.
part of privacy

proof fn same_payments(x: Map<Int, Payment>, y: Map<Int, Payment>) {
  require access.is_rising(x.keys()), access.is_rising(y.keys())
  require every number: Int { identical(x.get(number), y.get(number)) }
  claim identical(x, y)

  maps_go_by_entries()
  prove every number in x.keys() { y.has(number) }
  prove every number in y.keys() { x.has(number) }
  same_members_sorted(x.keys(), y.keys(), (m, n) => m < n)
  prove x.size == y.size
  prove every i in 0..x.size { x.entry_list()[i].key == y.entry_list()[i].key }
  prove every i in 0..x.size {
    identical(x.get(x.entry_list()[i].key), some(y.entry_list()[i].value))
  }

  prove every i in 0..x.size { identical(x.entry_list()[i], y.entry_list()[i]) }
  prove identical(x.entry_list(), y.entry_list())
}

proof fn same_stays(user: User, a: State, b: State, ids: [PaymentId]) {
  require differ_only_in_others(user, a, b)
  claim identical(
    ids.map(id => access.saved_stay(a, user, id)),
    ids.map(id => access.saved_stay(b, user, id)),
  )
}

proof fn same_contents(user: User, a: State, b: State, x: RentBook, y: RentBook) {
  require differ_only_in_others(user, a, b), x.id == y.id, x.tenant_id == user.id
  require access.is_as_saved(a, x), access.is_rising(x.payments.keys())
  require access.is_as_saved(b, y), access.is_rising(y.payments.keys())
  require access.has_stays_for(a, user, x), access.has_stays_for(b, user, y)
  claim identical(x, y)

  prove every number: Int {
    identical(a.payments.row((x.id, number)), b.payments.row((x.id, number)))
  }

  prove every number, payment in x.payments {
    b.holds_payment(x.id, number, payment) and identical(y.payments.get(number), some(payment))
  }

  prove every number, payment in y.payments {
    a.holds_payment(x.id, number, payment) and x.payments.has(number)
  }

  same_payments(x.payments, y.payments)
  same_stays(user, a, b, access.links(x.payments))
}

proof fn same_book(user: User, a: State, b: State, id: Text) {
  require differ_only_in_others(user, a, b)
  claim if access.book(a, user, id) returns x and access.book(b, user, id) returns y {
    identical(x, y)
  }

  if a.tenancies.row(id)?.owner == user.id {
    same_contents(user, a, b, access.book(a, user, id), access.book(b, user, id))
  }
}

proof fn same_own_books(user: User, a: State, b: State) {
  require differ_only_in_others(user, a, b)
  claim if access.own_books(a, user) returns x and access.own_books(b, user) returns y {
    identical(x, y)
  }

  (x, y) = (access.own_books(a, user), access.own_books(b, user))
  (x_ids, y_ids) = (access.own_ids(a, user), access.own_ids(b, user))
  same_members_sorted(x_ids, y_ids, (m, n) => m < n)
  prove every i in 0..x.size { identical(x[i], y[i]) } by { same_book(user, a, b, x_ids[i]) }
}
