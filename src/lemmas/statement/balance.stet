// A statement's balance is the sum of its lines.
part of reckoning

proof fn only_due_months_are_owed(lines: [MonthLine], today: Date) {
  require every shown in lines { adds_up(shown, today) }

  spec due = lines.filter(it => it.bill.due <= today)
  claim due.sum(it => it.rent_unpaid)
    == lines.sum(it => if it.bill.due <= today { it.rent_unpaid } else { 0 })
  claim due.sum(it => it.fee_unpaid) == lines.sum(it => it.fee_unpaid)
  claim due.sum(it => it.rent_unpaid) + due.sum(it => it.fee_unpaid) + due.sum(paid_toward)
    == lines.sum(it => it.fee + if it.bill.due <= today { it.bill.rent } else { 0 })
  claim due.filter(it => it.standing is :overdue).sum(it => it.rent_unpaid)
    == lines.sum(it => if it.bill.deadline < today { it.rent_unpaid } else { 0 })

  if lines.size > 0 { only_due_months_are_owed(lines[..lines.size - 1], today) }
}

proof fn the_rest_is_paid_ahead(lines: [MonthLine], today: Date) {
  spec due = lines.filter(it => it.bill.due <= today)
  claim due.sum(paid_toward) <= lines.sum(paid_toward)
  claim if lines.all(it => it.bill.due <= today or paid_toward(it) == 0) {
    due.sum(paid_toward) == lines.sum(paid_toward)
  }

  claim due.sum(it => it.rent_unpaid) <= 0
    or lines.any(it => it.bill.due <= today and it.rent_unpaid > 0)
}

proof fn charges_are_paid_or_unpaid(lines: [ChargeLine], charges: [Charge]) {
  require list_charges(lines, charges)
  claim lines.sum(it => it.unpaid) + lines.sum(it => worth(it.parts))
    == charges.sum(it => it.billed())

  if lines.size > 0 {
    charges_are_paid_or_unpaid(lines[..lines.size - 1], charges[..lines.size - 1])
  }
}
