// The words in which `settle`'s steps say how the money for rent is shared among the months.
part of ledger

spec fn is_by_day(parts: [Part]) -> Bool {
  every j in 0..parts.size {
    every i in 0..j { parts[i].arrived_on <= parts[j].arrived_on }
  }
}

spec fn are_cut_from(parts: [Part], money: [Part]) -> Bool {
  every part in parts {
    part.amount > 0 and any whole in money {
      whole.number == part.number and whole.arrived_on == part.arrived_on
    }
  }
}

// The month is bill `i`, with what the older bills have left it of the money for rent.
spec fn is_month_of_bill(
  month: Month,
  bills: [Bill],
  i: Int,
  rent_money: [Part],
  today: Date,
) -> Bool {
  bill = bills.get(i) else return false
  month.bill == bill
    and month.shortfall == missing(bills, i, rent_money, today)
    and month.fee == (if month.shortfall > 0 { bill.late_fee } else { 0 })
    and worth(month.rent_parts) == min(bill.rent, max(0, worth(rent_money) - billed(bills[..i])))
    and (today <= bill.deadline
      or month.shortfall == bill.rent - worth_by(month.rent_parts, bill.deadline))
}

// Between them, the months have had as much as they could take of the money for rent.
spec fn have_had_their_share(months: [Month], bills: [Bill], rent_money: [Part]) -> Bool {
  months.sum(month => worth(month.rent_parts)) == min(worth(rent_money), billed(bills))
    and (worth(rent_money) < billed(bills)
      or months.all(month => worth(month.rent_parts) == month.bill.rent))
    and every number: Int {
      months.sum(month => worth_from(month.rent_parts, number))
        == share_of_first(rent_money, billed(bills), number)
    }
}

// Once the last payment has arrived, so has all that the payments leave for rent.
proof fn all_was_kept_by(
  bills: [Bill],
  charges: [BilledCharge],
  receipts: [Receipt],
  last_day: Date,
) {
  require have_arrived(receipts, last_day)

  spec kept = kept_for_rent(bills, charges, receipts)
  claim every day: Date {
    if day >= last_day { worth_by(kept, day) == worth(kept) }
  }
}
