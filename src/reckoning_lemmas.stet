// What the statement's proofs need along the way.
part of reckoning

spec fn is_consistent(month: Month, today: Date) -> Bool {
  Month { bill, shortfall, fee, rent_parts, fee_parts } = month
  in_time = ledger.worth_by(rent_parts, bill.deadline)
  bill.due <= bill.deadline
    and worth(rent_parts) <= bill.rent
    and worth(fee_parts) <= fee
    and shortfall == (if today > bill.deadline { bill.rent - in_time } else { 0 })
    and fee == if shortfall > 0 { bill.late_fee } else { 0 }
}

spec fn are_paid_in_turn(settled: [Month]) -> Bool {
  every i, month in settled {
    every older in 0..i {
      if settled[older].rent_parts.is_empty() { month.rent_parts.is_empty() }
    }
  }
}

proof fn due_bills_come_first(bills: [Bill], today: Date) {
  require every i, bill in bills {
    every older in 0..i { bills[older].due < bill.due }
  }

  claim every i, bill in bills {
    (bill.due <= today) == (i < bills.count(it => it.due <= today))
  }

  if bills.size > 0 {
    earlier = bills[..bills.size - 1]
    due_bills_come_first(earlier, today)
    prove if bills[earlier.size].due <= today {
      earlier.count(it => it.due <= today) == earlier.size
    }
  }
}
