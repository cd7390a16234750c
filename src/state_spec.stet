// The words in which claims speak of what's saved, and of what a mutation has changed.
part of state

pub spec fn State.holds_tenancy(self, id: Text, tenant_id: Text, tenancy: Tenancy) -> Bool {
  @tenancies.row(id) is some(row) and identical(row, Private(tenant_id, tenancy))
}

pub spec fn State.holds_payment(self, id: Text, number: Int, payment: Payment) -> Bool {
  @payments.row((id, number)) is some(row) and identical(row, Private(row.owner, payment))
}

pub spec fn State.next_number(self, id: Text) -> Int { @payments.count_in(:under(id)) + 1 }

pub spec fn State.latest_entry(self, id: Text, number: Int) -> Entry? {
  inside(try @payments.row((id, number))).latest
}

// All that has changed is that this payment has one more entry, which may be its first.
pub spec fn State.adds_entry(self, before: State, id: Text, number: Int, entry: Entry) -> Bool {
  row = @payments.row((id, number)) else return false
  identical(self, State { ..before, payments: @payments })
    and @payments.differs_only_at(before.payments, (id, number))
    and identical(inside(row).latest, entry)
    and match before.payments.row((id, number)) {
      some(was) => inside(row).earlier == inside(was).earlier + [inside(was).latest]
        and inside(row).moved_from == inside(was).moved_from
      none => inside(row).earlier.is_empty() and inside(row).moved_from.is_empty()
    }
}

// All that has changed is that a confirmed payment is marked as moved, and is the next on another
// statement. `entry` is what's said there.
pub spec fn State.moves(self, before: State, from: PaymentId, to_id: Text, entry: Entry) -> Bool {
  (here, there) = ((from.tenancy_id, from.number), (to_id, before.next_number(to_id)))
  old_row = before.payments.row(here) else return false
  left_row = @payments.row(here) else return false
  new_row = @payments.row(there) else return false
  (was, left, arrived) = (inside(old_row), inside(left_row), inside(new_row))
  identical(self, State { ..before, payments: @payments })
    and (every id: Text {
      every number: Int {
        (id, number) == here
          or (id, number) == there
          or identical(@payments.row((id, number)), before.payments.row((id, number)))
      }
    })
    and to_id != from.tenancy_id
    and before.payments.row(there) is none
    and was.latest.status is :confirmed
    and left.earlier == was.earlier + [was.latest]
    and identical(left.latest, Entry { ..entry, status: :moved })
    and left.moved_from == was.moved_from
    and left.moved_to is some(to)
    and (to.tenancy_id, to.number) == there
    and arrived.earlier.is_empty()
    and identical(arrived.latest, entry)
    and arrived.moved_from == was.moved_from + [from]
}

// By how many cents the confirmed payments of all the statements have grown.
pub spec fn State.cents_added(self, before: State) -> Int? {
  @payments.sum_change(before.payments, row => {
    latest = inside(row).latest
    if latest.status is :confirmed { latest.transfer.amount.units } else { 0 }
  })
}

// A reported payment's amount for fees is no more than its report's, or than it was before.
pub spec fn State.keeps_to_report(self, before: State, id: Text, number: Int) -> Bool {
  old_row = before.payments.row((id, number)) else return false
  row = @payments.row((id, number)) else return false
  (was, now) = (inside(old_row), inside(row))
  for_fees = now.latest.transfer.for_fees_or_zero()
  first = before.first_entry(now) else return false
  first.status is not :reported
    or for_fees <= first.transfer.for_fees_or_zero()
    or for_fees <= was.latest.transfer.for_fees_or_zero()
}

// The same, of a decision that has yet to be saved.
pub spec fn State.is_within_report(self, payment: Payment, decided: Transfer) -> Bool {
  first = @first_entry(payment) else return false
  first.status is not :reported
    or decided.for_fees_or_zero() <= first.transfer.for_fees_or_zero()
    or decided.for_fees_or_zero() <= payment.latest.transfer.for_fees_or_zero()
}

// Returns a tenancy as it was and as it is, unless its tenant or anything outside it has changed.
pub spec fn State.tenancy_edit(self, before: State, id: Text) -> (Tenancy, Tenancy)? {
  (was, now) = (try before.tenancies.row(id), try @tenancies.row(id))
  is_all = identical(self, State { ..before, tenancies: @tenancies })
    and @tenancies.differs_only_at(before.tenancies, id)
  if is_all and was.owner == now.owner { (inside(was), inside(now)) } else { none }
}
