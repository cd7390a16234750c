// What a landlord does to other people's accounts. Landlords can demote or disable each other, but
// nobody can change their own account, so a landlord is always left.
//
// Nothing here sets a password, or the address of an account that's in use, since whoever can do
// that can sign in as anyone. People choose their own passwords, by a link that's mailed to them.
import calls
import unicode
import server/backend { After, Staff, Tx }
import server/members
import ./account
import ./account { UserName }
import ./account_mail { CanSend }
import ./roles
import ./roles { Role }
import ./state { database, State }

// If the role went to whoever joined first, a stranger could take over a new server. If no landlord
// can sign in, a new ADMIN_EMAIL adds another, who can then disable the old ones.
pub fn add_first_landlord() {
  members.add_admin_from_env_with(
    "ADMIN_EMAIL",
    "ADMIN_PASSWORD",
    database,
    Role.landlord.rank(),
    (draft, landlord) => { draft.state.names.insert(landlord.id, "Landlord") },
  )
}

pub data Person {
  key id: Text,
  name: Text,
  email: Text,
  role: Role,
  is_invited: Bool,
  is_disabled: Bool,
  may_change: Bool,
  has_tenancy: Bool,
}

export query list(staff: Staff) -> List<Person> {
  database.members().list().items.map(member => Person {
    id: member.id,
    name: account.name_of(database.state(), member.id),
    email: member.name,
    role: roles.with_rank(member.role),
    is_invited: member.invited,
    is_disabled: member.disabled,
    may_change: member.id != staff.id,
    has_tenancy: database.state().has_tenancy(member.id),
  })
}

// Adds a member, and mails them a link. Until they've used it, inviting them again sends a new one.
// Checking the mail settings needs a port, which a transaction can't use. So this returns `After`,
// and Invitation's `save` is the transaction.
export mutation invite(_: Staff, name: UserName, email: Text, role: Role) -> After<Invitation, ()> {
  After(Invitation { name, email, role, can_send: account_mail.check_can_send() })
}

data Invitation { name: UserName, email: Text, role: Role, can_send: CanSend }

Invitation is backend.Change {
  fn save(self, staff: Staff, edit db: State, edit tx: Tx) {
    member = account_mail.invite(@can_send, staff, edit tx, @email)
    check_role(db, member.id, @role)
    members.set_role(edit tx, member.id, @role.rank(), members.as_staff(staff), database)
    db.names.put(member.id, @name)
  }
}

// Sends a new link to someone whose invitation has expired, or went to a mistyped address.
export mutation invite_again(_: Staff, id: Text, email: Text) -> After<NewLink, ()> {
  After(NewLink { id, email, can_send: account_mail.check_can_send() })
}

data NewLink { id: Text, email: Text, can_send: CanSend }

NewLink is backend.Change {
  fn save(self, staff: Staff, edit _db: State, edit tx: Tx) {
    member = tx.members.get(@id) else fail calls.not_found()
    if not member.invited {
      fail calls.invalid("They've already accepted their invitation.")
    }

    // `as_staff` can't change another landlord's address, which would take over their account. But
    // nobody has used this one yet.
    if member.name != @email {
      members.set_name(edit tx, @id, @email, members.allowed_by_app(), database)
    }

    _ = account_mail.invite(@can_send, staff, edit tx, @email)
  }
}

// Returns the id of the tenant who has this address, and invites them if nobody has.
pub fn find_or_invite_tenant(
  staff: Staff,
  edit db: State,
  edit tx: Tx,
  name: UserName,
  email: Str,
  can_send: CanSend,
) -> Text {
  if tx.members.by_name(email) is some(member) {
    check_is_meant(db, member, name)
    if not member.invited { return member.id }
  }

  invited = account_mail.invite(can_send, staff, edit tx, email)
  db.names.put(invited.id, name)
  invited.id
}

fn check_is_meant(db: State, member: members.Member, name: Str) {
  if is_landlord(member) {
    fail calls.invalid("That's a landlord's address. A tenant needs their own.", field: "email")
  }

  if member.disabled {
    fail calls.invalid("That account is disabled. Enable it under People first.", field: "email")
  }

  // With another tenant's address, a slip would show them this statement.
  known_as = account.name_of(db, member.id)
  if unicode.name_key(known_as) != unicode.name_key(name) {
    fail calls.invalid(
      "That address belongs to {known_as}. If this is their tenancy too, enter that name.",
      field: "email",
    )
  }
}

fn check_role(db: State, id: Str, role: Role) {
  if role is :landlord and db.has_tenancy(id) {
    fail calls.invalid("A tenant can't be a landlord, since they'd see other tenants' statements.")
  }
}

// Removes someone who hasn't accepted, which ends their link and frees their address.
export mutation withdraw(staff: Staff, edit db: State, edit tx: Tx, id: Text) {
  if db.has_tenancy(id) {
    fail calls.invalid("They have a tenancy. Delete that first.")
  }

  end_invitation(staff, edit db, edit tx, id)
}

fn end_invitation(staff: Staff, edit db: State, edit tx: Tx, id: Str) {
  members.withdraw_invitation(edit tx, id, members.as_staff(staff), database)
  db.names.remove(id)
}

// A landlord who's removed could have sent any of these, or have changed its address or its role.
fn end_landlords_invitations(staff: Staff, edit db: State, edit tx: Tx) {
  for member in tx.members.list().items {
    if member.invited and is_landlord(member) { end_invitation(staff, edit db, edit tx, member.id) }
  }
}

fn is_landlord(member: members.Member) -> Bool { roles.with_rank(member.role) is :landlord }

// Someone who's made a landlord before they've accepted is sent a new link. Their earlier one was a
// tenant's, so it may have outlasted a landlord who was removed.
export mutation set_role(_: Staff, id: Text, role: Role) -> After<RoleChange, ()> {
  may_need_link = role is :landlord and database.members().get(id)?.invited == true
  can_send = if may_need_link { some(account_mail.check_can_send()) } else { none }
  After(RoleChange { id, role, can_send })
}

data RoleChange { id: Text, role: Role, can_send: CanSend? }

RoleChange is backend.Change {
  fn save(self, staff: Staff, edit db: State, edit tx: Tx) {
    member = tx.members.get(@id) else fail calls.not_found()
    check_role(db, @id, @role)
    if member.invited and not is_landlord(member) and @role is :landlord {
      if member.disabled {
        fail calls.invalid("They need a new link, so enable them first.")
      }

      can_send = @can_send else panic("nobody who has accepted goes back to being invited")
      _ = account_mail.invite(can_send, staff, edit tx, member.name)
    }

    members.set_role(edit tx, @id, @role.rank(), members.as_staff(staff), database)
    if not member.invited and is_landlord(member) and @role is not :landlord {
      end_landlords_invitations(staff, edit db, edit tx)
    }
  }
}

// For someone who has left. They're signed out and can't sign in, and their rows stay.
export mutation set_disabled(
  staff: Staff,
  edit db: State,
  edit tx: Tx,
  id: Text,
  is_disabled: Bool,
) {
  member = tx.members.get(id) else fail calls.not_found()
  if not is_disabled {
    return members.enable(edit tx, id, members.as_staff(staff), database)
  }

  members.disable(edit tx, id, members.as_staff(staff), database)
  if not member.invited and is_landlord(member) and not member.disabled {
    end_landlords_invitations(staff, edit db, edit tx)
  }
}
