// The sums that the ledger's claims are written in. The code has its own, so that one slip can't
// change both.
part of ledger

spec fn billed(bills: [Bill]) -> Money { bills.sum(bill => bill.rent) }

spec fn sent_by(receipts: [Receipt], day: Date) -> Money {
  receipts.sum(it => if it.arrived_on <= day { it.amount } else { 0 })
}

spec fn sent_as_rent(receipts: [Receipt]) -> Money { receipts.sum(it => it.amount - it.for_fees) }

spec fn sent_as_rent_by(receipts: [Receipt], day: Date) -> Money {
  receipts.sum(it => if it.arrived_on <= day { it.amount - it.for_fees } else { 0 })
}

spec fn said_for_fees(receipts: [Receipt], number: Int) -> Money {
  receipts.sum(it => if it.number == number { it.for_fees } else { 0 })
}

spec fn worth(parts: [Part]) -> Money { parts.sum(part => part.amount) }

spec fn worth_by(parts: [Part], day: Date) -> Money {
  parts.sum(part => if part.arrived_on <= day { part.amount } else { 0 })
}

spec fn worth_from(parts: [Part], number: Int) -> Money {
  parts.sum(part => if part.number == number { part.amount } else { 0 })
}

// How much of the first `spent` of the money came from one payment.
spec fn share_of_first(money: [Part], spent: Money, number: Int) -> Money {
  claim result <= worth_from(money, number) and (spent > 0 or result == 0)

  last = money.last() else return 0
  earlier = money[..money.size - 1]
  used = min(last.amount, max(0, spent - worth(earlier)))
  share_of_first(earlier, spent, number) + if last.number == number { used } else { 0 }
}

// How much of a bill's rent was missing when its grace ended.
spec fn missing(bills: [Bill], i: Int, rent_money: [Part], today: Date) -> Money {
  bill = bills.get(i) else return 0
  behind = billed(bills[..i + 1]) - worth_by(rent_money, bill.deadline)
  if today > bill.deadline { min(bill.rent, max(0, behind)) } else { 0 }
}
