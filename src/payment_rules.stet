// The store's rules about payments. They hold whichever mutation makes the change.
part of state

fn check_payments(before: State, after: State, edit tx: saved_state.Tx) {
  is_landlord = tx.role >= Role.landlord.rank()

  landlord_decides = after.payments.all_changes(before.payments, (_, _, now) => {
    row = now else return true
    inside(row).latest.status is :reported | :withdrawn or (is_landlord and row.owner != tx.user_id)
  })

  kept_landlord_decides =
    tx.keeps_rule("only a landlord confirms, rejects or moves a payment", landlord_decides)
  proved require kept_landlord_decides

  tenant_reports = after.payments.all_changes(before.payments, (_, _, now) => {
    row = now else return true
    inside(row).latest.status is :confirmed | :rejected | :moved or row.owner == tx.user_id
  })

  kept_tenant_reports =
    tx.keeps_rule("only the tenant reports or withdraws a payment", tenant_reports)
  proved require kept_tenant_reports

  decisions_stand = after.payments.all_changes(before.payments, (_, was, _) => {
    row = was else return true
    is_landlord or inside(row).latest.status is :reported
  })

  kept_decisions_stand =
    tx.keeps_rule("a tenant changes a payment only while it's waiting", decisions_stand)
  proved require kept_decisions_stand

  history_grows = after.payments.all_changes(before.payments, (_, was, now) => {
    old_payment = inside(was else return true)
    now is some(row) and inside(row).earlier == old_payment.earlier + [old_payment.latest]
  })

  kept_history_grows = tx.keeps_rule("nothing is erased from a payment's history", history_grows)
  proved require kept_history_grows

  not_ahead = after.payments.all_changes(before.payments, (_, _, now) => {
    latest = inside(now else return true).latest
    latest.status is not :confirmed or latest.transfer.arrived_on <= after.settings.today(tx.now)
  })

  kept_not_ahead = tx.keeps_rule("no payment counts from a day in the future", not_ahead)
  proved require kept_not_ahead

  rent_stays_rent = after.payments.all_changes(before.payments, (_, was, now) => {
    payment = inside(now else return true)
    first = before.first_entry(payment) else panic("no payment is ever removed")
    for_fees = payment.latest.transfer.for_fees_or_zero()
    if first.status is not :reported or for_fees <= first.transfer.for_fees_or_zero() {
      return true
    }

    // An upgraded payment can be above its report already. A move keeps it so, by `check_moves`.
    row = was else return not payment.moved_from.is_empty()
    for_fees <= inside(row).latest.transfer.for_fees_or_zero()
  })

  kept_rent_stays_rent =
    tx.keeps_rule("the amount for fees isn't raised above the tenant's report", rent_stays_rent)
  proved require kept_rent_stays_rent
}

// Together these keep a payment counting on one statement at most.
fn check_moves(before: State, after: State, edit tx: saved_state.Tx) {
  moves_stand = after.payments.all_changes(before.payments, (_, was, now) => {
    old_payment = inside(was else return true)
    old_payment.latest.status is not :moved
      and now is some(row)
      and inside(row).moved_from == old_payment.moved_from
  })

  kept_moves_stand = tx.keeps_rule("a move that has been made never changes", moves_stand)
  proved require kept_moves_stand

  on_both = after.payments.all_changes(before.payments, (key, was, now) => {
    (here, payment) = (PaymentId { tenancy_id: key.0, number: key.1 }, inside(now else return true))
    if was is none and payment.moved_from.last() is some(from) {
      return after.has_moved(before, from, here)
    }

    to = payment.moved_to else return payment.latest.status is not :moved
    after.has_moved(before, here, to)
  })

  kept_on_both = tx.keeps_rule("a move happens on both statements or on neither", on_both)
  proved require kept_on_both
}

// Returns whether a confirmed payment has left one statement, and is new on another as it stood.
fn State.has_moved(self, before: State, from: PaymentId, to: PaymentId) -> Bool {
  was = before.payment(from) else return false
  left = @payment(from) else return false
  arrived = @payment(to) else return false
  from.tenancy_id != to.tenancy_id
    and was.latest.status is :confirmed
    and left.latest.status is :moved
    and left.moved_to == to
    and before.payment(to) is none
    and arrived.latest.status is :confirmed
    and arrived.latest.transfer == was.latest.transfer
    and arrived.moved_from == was.moved_from + [from]
}

// What was first said of a payment, on the statement where it began.
fn State.first_entry(self, payment: Payment) -> Entry? {
  origin = payment.moved_from.first() else return payment.first()
  (try @payment(origin)).first()
}

fn State.payment(self, id: PaymentId) -> Payment? {
  inside(try @payments.get((id.tenancy_id, id.number)))
}

fn inside<T>(row: Private<T>) -> read T {
  from row

  row.read(private_rows.read_as(row.owner)) else panic("that's its owner's reader")
}
