// The sums that the ledger's claims are written in. The code has its own, so that one slip can't
// change both.
part of ledger

spec fn billed(bills: [Bill]) -> Money { bills.sum(bill => bill.rent) }

spec fn sent_by(receipts: [Receipt], day: Date) -> Money {
  receipts.sum(it => if it.arrived_on <= day { it.amount } else { 0 })
}

spec fn sent_as_rent(receipts: [Receipt]) -> Money {
  receipts.sum(it => if it.includes_fees { 0 } else { it.amount })
}

spec fn sent_as_rent_by(receipts: [Receipt], day: Date) -> Money {
  receipts.sum(it => if it.arrived_on <= day and not it.includes_fees { it.amount } else { 0 })
}

spec fn worth(parts: [Part]) -> Money { parts.sum(part => part.amount) }

spec fn worth_by(parts: [Part], day: Date) -> Money {
  parts.sum(part => if part.arrived_on <= day { part.amount } else { 0 })
}

// How much of a bill's rent was missing when its grace ended.
spec fn missing(bills: [Bill], i: Int, rent_money: [Part], today: Date) -> Money {
  bill = bills.get(i) else return 0
  behind = billed(bills[..i + 1]) - worth_by(rent_money, bill.deadline)
  if today > bill.deadline { min(bill.rent, max(0, behind)) } else { 0 }
}
