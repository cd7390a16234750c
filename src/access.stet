// Who may see what. Queries and mutations get their rows from these functions. What only a landlord
// may do is in exports that take `Staff`.
import calls
import server/backend { User }
import server/private_rows { Private }
import ./roles { Role }
import ./state { State }
import ./tenancy { Tenancy }

// All that's saved about one tenancy.
pub data RentBook { id: Text, tenant_id: Text, tenancy: Tenancy }

pub fn is_landlord(user: User) -> Bool { roles.with_rank(user.role) is :landlord }

// Looks inside a private row, unless it's another tenant's.
pub fn open<T>(user: User, stored: Private<T>) -> read T? {
  from stored

  claim (result is not none) == (stored.owner == user.id or user.role >= Role.landlord.rank())

  stored.read(private_rows.read_as(if is_landlord(user) { stored.owner } else { user.id }))
}

// Another tenant's book gets the same answer as one that doesn't exist.
pub fn rent_book(db: State, user: User, id: Str) -> RentBook {
  missing = calls.not_found("We couldn't find that tenancy.")
  stored = db.tenancies.get(id) else fail missing
  tenancy = open(user, stored) else fail missing
  RentBook { id, tenant_id: stored.owner, tenancy }
}

// Every book that the user may see, oldest first.
pub fn rent_books(db: State, user: User) -> List<RentBook> {
  ids = if is_landlord(user) {
    db.tenancies.all().keys()
  } else {
    db.tenancies.all_with_key(it => it.tenant, user.id).keys()
  }

  ids.map(id => rent_book(db, user, id))
}
