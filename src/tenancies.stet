// How a landlord sets up a tenancy and changes it.
import calls
import email { Email }
import time { Date }
import server/backend { After, Staff, Tx, User }
import server/private_rows { Private }
import ./access
import ./account { UserName }
import ./account_mail
import ./people
import ./state { State }
import ./tenancy { Home, Tenancy, Terms }

pub data NewTenancy { name: UserName, email: Email, home: Home, first_due: Date, terms: Terms }
pub data TenancyLink { key id: Text, home: Text }

// A tenant's own tenancies, newest first.
export query mine(user: User, db: State) -> List<TenancyLink> {
  access.own_books(db, user)
    .reversed()
    .map(book => TenancyLink { id: book.id, home: book.tenancy.home })
}

// Adds a tenancy, invites its tenant if they're new, and returns its id.
export mutation add(_: Staff, tenancy: NewTenancy) -> After<NewTenancy, Text> {
  account_mail.check_can_send()
  After(tenancy)
}

pub NewTenancy is backend.Change {
  fn save(self, landlord: Staff, edit db: State, edit tx: Tx) -> Text {
    check_first_due(@first_due, db.settings.today(tx.now))
    tenant_id = people.find_or_invite_tenant(landlord, edit db, edit tx, @name, "{@email}")
    id = tx.new_id()
    tenancy = Tenancy { home: @home, first_due: @first_due, first_terms: @terms }
    db.tenancies.insert(id, Private(tenant_id, tenancy))
    id
  }
}

// A slip in the year would otherwise make a statement of thousands of months.
fn check_first_due(first_due: Date, today: Date) {
  if not -120 <= today.months_until(first_due) <= 12 {
    fail calls.invalid("Choose a day in the last ten years or the coming year.", field: "first_due")
  }
}
