// Proves that no reply to a tenant depends on anyone else's tenancies or payments. Nothing calls
// this. Each function makes one call in two States, and claims that the outcomes are the same, so
// add one for each new export that a tenant may call.
part lemmas/privacy/own_books

import calls { Seen }
import server/backend { Now, Tx, User }
import ./access
import ./account
import ./overview
import ./payment { Note, Payment, PaymentId, Transfer }
import ./rent_book { PaymentVersion, RentBook }
import ./reports
import ./roles { Role }
import ./spreadsheet
import ./state { State }
import ./statements
import ./tenancies

// The user is a tenant, and the States differ only in other people's tenancies and payments.
spec fn differ_only_in_others(user: User, a: State, b: State) -> Bool {
  user.role < Role.landlord.rank()
    and identical(a, State { ..b, tenancies: a.tenancies, payments: a.payments })
    and every id: Text {
      if a.tenancies.row(id)?.owner == user.id or b.tenancies.row(id)?.owner == user.id {
        identical(a.tenancies.row(id), b.tenancies.row(id)) and every number: Int {
          identical(a.payments.row((id, number)), b.payments.row((id, number)))
        }
      }
    }
}

type Outcome<T, E> = replied(T) | refused(E)

fn outcome<T, E>(call: fn() -> T fails E) -> Outcome<T, E> {
  :replied(call() catch refusal { return :refused(refusal) })
}

pub fn of_statement(user: User, now: Now, a: State, b: State, id: Text) -> ProofOnly<Bool>
    fails nothing {
  proved require differ_only_in_others(user, a, b)
  claim result

  proof same_book(user, a, b, id)
  first = outcome(() => statements.statement(user, now, a, id))
  second = outcome(() => statements.statement(user, now, b, id))
  proof_only(identical(first, second))
}

pub fn of_newest_statement(user: User, now: Now, a: State, b: State) -> ProofOnly<Bool>
    fails nothing {
  proved require differ_only_in_others(user, a, b)
  claim result

  proof same_own_books(user, a, b)
  first = outcome(() => statements.mine(user, now, a))
  second = outcome(() => statements.mine(user, now, b))
  proof_only(identical(first, second))
}

pub fn of_preview(
  user: User,
  now: Now,
  a: State,
  b: State,
  id: Text,
  number: Int?,
  transfer: Transfer?,
) -> ProofOnly<Bool> fails nothing {
  proved require differ_only_in_others(user, a, b)
  claim result

  proof same_book(user, a, b, id)
  first = outcome(() => statements.preview(user, now, a, id, number, transfer))
  second = outcome(() => statements.preview(user, now, b, id, number, transfer))
  proof_only(identical(first, second))
}

pub fn of_spreadsheet(user: User, now: Now, a: State, b: State, id: Text) -> ProofOnly<Bool>
    fails nothing {
  proved require differ_only_in_others(user, a, b)
  claim result

  proof same_book(user, a, b, id)
  first = outcome(() => spreadsheet.as_csv(user, now, a, id))
  second = outcome(() => spreadsheet.as_csv(user, now, b, id))
  proof_only(identical(first, second))
}

pub fn of_own_tenancies(user: User, a: State, b: State) -> ProofOnly<Bool> fails nothing {
  proved require differ_only_in_others(user, a, b)
  claim result

  proof same_own_books(user, a, b)
  first = outcome(() => tenancies.mine(user, a))
  second = outcome(() => tenancies.mine(user, b))
  proof_only(identical(first, second))
}

pub fn of_overview(user: User, now: Now, a: State, b: State) -> ProofOnly<Bool> fails nothing {
  proved require differ_only_in_others(user, a, b)
  claim result

  first = outcome(() => overview.overview(user, now, a))
  second = outcome(() => overview.overview(user, now, b))
  proof_only(identical(first, second))
}

pub fn of_profile(user: User, a: State, b: State) -> ProofOnly<Bool> fails nothing {
  proved require differ_only_in_others(user, a, b)
  claim result

  first = outcome(() => account.me(user, a))
  second = outcome(() => account.me(user, b))
  proof_only(identical(first, second))
}

// After a write, the States still differ only in other people's rows, so no later reply can tell.
pub fn of_report(
  user: User,
  edit a: State,
  edit b: State,
  edit tx: Tx,
  id: Text,
  transfer: Transfer,
  note: Note,
  is_separate: Bool,
) -> ProofOnly<Bool> fails nothing {
  proved require differ_only_in_others(user, a, b)
  claim result

  proof same_book(user, a, b, id)
  first = outcome(() => reports.report(user, edit a, edit tx, id, transfer, note, is_separate))
  second = outcome(() => reports.report(user, edit b, edit tx, id, transfer, note, is_separate))
  proof_only(identical(first, second) and differ_only_in_others(user, a, b))
}

pub fn of_withdrawal(
  user: User,
  edit a: State,
  edit b: State,
  edit tx: Tx,
  seen: Seen<PaymentVersion>,
) -> ProofOnly<Bool> fails nothing {
  proved require differ_only_in_others(user, a, b)
  claim result

  proof same_book(user, a, b, seen.value.tenancy_id)
  first = outcome(() => reports.withdraw(user, edit a, edit tx, seen))
  second = outcome(() => reports.withdraw(user, edit b, edit tx, seen))
  proof_only(identical(first, second) and differ_only_in_others(user, a, b))
}
