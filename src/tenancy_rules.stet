// The store's rules about tenancies. They hold whichever mutation makes the change.
part of state

fn check_tenancies(before: State, after: State, edit tx: saved_state.Tx) {
  is_landlord = tx.role >= Role.landlord.rank()

  landlord_lets = after.tenancies.all_changes(before.tenancies, (_, _, _) => is_landlord)
  kept_landlord_lets = tx.keeps_rule("only a landlord adds or changes a tenancy", landlord_lets)
  proved require kept_landlord_lets

  same_tenant = after.tenancies.all_changes(before.tenancies, (_, was, now) => {
    was is none or now is none or was?.owner == now?.owner
  })

  kept_same_tenant = tx.keeps_rule("a tenancy never passes to another tenant", same_tenant)
  proved require kept_same_tenant

  past_stands = after.tenancies.all_changes(before.tenancies, (id, was, now) => {
    old_tenancy = inside(was else return true)
    tenancy = inside(now else return true)
    after.payments.count_under(id) == 0
      or (tenancy.first_due == old_tenancy.first_due
        and not tenancy.is_harsher_than(old_tenancy, after.settings.today(tx.now)))
  })

  kept_past_stands = tx.keeps_rule("a month that's due never gets harsher terms", past_stands)
  proved require kept_past_stands

  no_back_fees = after.tenancies.all_changes(before.tenancies, (_, was, now) => {
    old_tenancy = inside(was else return true)
    tenancy = inside(now else return true)
    not tenancy.adds_fee_to(old_tenancy, after.settings.today(tx.now))
      and old_tenancy.added_when_due.all(month => tenancy.added_when_due.has(month))
  })

  kept_no_back_fees = tx.keeps_rule("a month that's added when it's due draws no fee", no_back_fees)
  proved require kept_no_back_fees

  waivers_stand = after.tenancies.all_changes(before.tenancies, (_, was, now) => {
    tenancy = inside(now else return true)
    inside(was else return true).waivers.all(waiver => tenancy.waivers.has(waiver))
  })

  kept_waivers_stand = tx.keeps_rule("a waived fee stays waived", waivers_stand)
  proved require kept_waivers_stand

  credits_stand = after.tenancies.all_changes(before.tenancies, (_, was, now) => {
    (given, credits) = (inside(was else return true).credits, inside(now else return true).credits)
    given.size <= credits.size and credits[..given.size] == given
  })

  kept_credits_stand = tx.keeps_rule("a credit is never taken back", credits_stand)
  proved require kept_credits_stand
}

fn check_charges(before: State, after: State, edit tx: saved_state.Tx) {
  charges_stand = after.tenancies.all_changes(before.tenancies, (_, was, now) => {
    (listed, charges) = (inside(was else return true).charges, inside(now else return true).charges)
    listed.size <= charges.size and every i in 0..listed.size {
      charges[i] == listed[i] or Charge { ..charges[i], cancellation: none } == listed[i]
    }
  })

  kept_charges_stand = tx.keeps_rule("a charge is never edited, restored or removed", charges_stand)
  proved require kept_charges_stand

  dated_today = after.tenancies.all_changes(before.tenancies, (_, was, now) => {
    charges = inside(now else return true).charges
    known = if was is some(row) { inside(row).charges.size } else { 0 }
    charges.size <= known or charges[known..].all(it => it.added_on == after.settings.today(tx.now))
  })

  kept_dated_today = tx.keeps_rule("a charge is dated the day that it's added", dated_today)
  proved require kept_dated_today
}
