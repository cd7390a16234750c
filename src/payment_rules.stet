// The store's rules about payments. They hold whichever mutation makes the change.
part of state

fn check_payments(before: State, after: State, edit tx: saved_state.Tx) {
  is_landlord = tx.role >= Role.landlord.rank()

  landlord_decides = after.payments.all_changes(before.payments, (_, _, now) => {
    row = now else return true
    inside(row).latest.status is :reported | :withdrawn or (is_landlord and row.owner != tx.user_id)
  })

  kept_landlord_decides =
    tx.keeps_rule("only a landlord confirms or rejects a payment", landlord_decides)
  proved require kept_landlord_decides

  tenant_reports = after.payments.all_changes(before.payments, (_, _, now) => {
    row = now else return true
    inside(row).latest.status is :confirmed | :rejected or row.owner == tx.user_id
  })

  kept_tenant_reports =
    tx.keeps_rule("only the tenant reports or withdraws a payment", tenant_reports)
  proved require kept_tenant_reports

  decisions_stand = after.payments.all_changes(before.payments, (_, was, _) => {
    row = was else return true
    is_landlord or inside(row).latest.status is :reported
  })

  kept_decisions_stand =
    tx.keeps_rule("a tenant changes a payment only while it's waiting", decisions_stand)
  proved require kept_decisions_stand

  history_grows = after.payments.all_changes(before.payments, (_, was, now) => {
    old_payment = inside(was else return true)
    now is some(row) and inside(row).earlier == old_payment.earlier + [old_payment.latest]
  })

  kept_history_grows = tx.keeps_rule("nothing is erased from a payment's history", history_grows)
  proved require kept_history_grows

  not_ahead = after.payments.all_changes(before.payments, (_, _, now) => {
    latest = inside(now else return true).latest
    latest.status is not :confirmed or latest.transfer.arrived_on <= after.settings.today(tx.now)
  })

  kept_not_ahead = tx.keeps_rule("no payment counts from a day in the future", not_ahead)
  proved require kept_not_ahead

  rent_stays_rent = after.payments.all_changes(before.payments, (_, was, now) => {
    payment = inside(now else return true)
    (first, for_fees) = (payment.first(), payment.latest.transfer.fee_limit())
    if first.status is not :reported or for_fees <= first.transfer.fee_limit() { return true }

    // An upgraded payment can be above its report already.
    was is some(row) and for_fees <= inside(row).latest.transfer.fee_limit()
  })

  kept_rent_stays_rent =
    tx.keeps_rule("the amount for fees isn't raised above the tenant's report", rent_stays_rent)
  proved require kept_rent_stays_rent
}

fn inside<T>(row: Private<T>) -> read T {
  from row

  row.read(private_rows.read_as(row.owner)) else panic("that's its owner's reader")
}
