// Payments go only to the fees that had been drawn, and the charges that had been added, by their
// day.
part of ledger

// The fees and charges that date from that day or earlier.
spec fn drawn_by(months: [Month], charges: [BilledCharge], day: Date) -> Money {
  months.sum(it => if it.bill.deadline < day { it.fee } else { 0 }) + charged_by(charges, day)
}

// ## What a payment does to the fees that have been drawn

// A fee that was drawn before a payment arrived is still there after it, and on any later day.
proof fn a_drawn_fee_outlasts_a_payment(
  bills: [Bill],
  count: Int,
  kept: [Part],
  part: Part,
  day: Date,
) {
  require part.arrived_on <= day
  claim fees_drawn(bills, count, kept, part.arrived_on)
    <= fees_drawn(bills, count, kept + [part], day)

  if count > 0 {
    a_drawn_fee_outlasts_a_payment(bills, count - 1, kept, part, day)
  }
}

// A payment that arrives that day or later changes none of the fees that had been drawn by then.
proof fn a_payment_changes_no_earlier_fee(
  bills: [Bill],
  count: Int,
  kept: [Part],
  part: Part,
  day: Date,
) {
  require day <= part.arrived_on
  claim fees_drawn(bills, count, kept + [part], day) == fees_drawn(bills, count, kept, day)

  if count > 0 {
    a_payment_changes_no_earlier_fee(bills, count - 1, kept, part, day)
  }
}

// ## What the payments give to fees and charges

// This is of all the payments, on a day by which they have all arrived.
proof fn drawn_fees_limit_all_payments(
  bills: [Bill],
  charges: [BilledCharge],
  receipts: [Receipt],
  day: Date,
) {
  require is_in_order(receipts), have_arrived(receipts, day)

  spec kept = kept_for_rent(bills, charges, receipts)
  claim sent(receipts) - worth(kept)
    <= fees_drawn(bills, bills.size, kept, day) + charged_by(charges, day)

  if receipts.last() is some(last) {
    earlier = receipts[..receipts.size - 1]
    drawn_fees_limit_all_payments(bills, charges, earlier, last.arrived_on)
    a_drawn_fee_outlasts_a_payment(
      bills,
      bills.size,
      kept_for_rent(bills, charges, earlier),
      kept[earlier.size],
      day,
    )
  }
}

// This is of any day, and just the payments that had arrived by then.
proof fn drawn_fees_limit_payments_by_any_day(
  bills: [Bill],
  charges: [BilledCharge],
  receipts: [Receipt],
  day: Date,
) {
  spec kept = kept_for_rent(bills, charges, receipts)

  require is_in_order(receipts)

  claim sent_by(receipts, day) - worth_by(kept, day)
    <= fees_drawn(bills, bills.size, kept, day) + charged_by(charges, day)

  if receipts.last() is some(last) and day < last.arrived_on {
    earlier = receipts[..receipts.size - 1]
    drawn_fees_limit_payments_by_any_day(bills, charges, earlier, day)
    a_payment_changes_no_earlier_fee(
      bills,
      bills.size,
      kept_for_rent(bills, charges, earlier),
      kept[earlier.size],
      day,
    )
  } else {
    drawn_fees_limit_all_payments(bills, charges, receipts, day)
    all_was_kept_by(bills, charges, receipts, day)
  }
}

// ## The months' fees are the ones that were drawn

proof fn months_have_the_fees_of_today(
  months: [Month],
  bills: [Bill],
  rent_money: [Part],
  today: Date,
) {
  require months.size <= bills.size
  require every i, month in months {
    month.fee == if missing(bills, i, rent_money, today) > 0 { bills[i].late_fee } else { 0 }
  }

  claim months.sum(it => it.fee) == fees_drawn(bills, months.size, rent_money, today)

  if months.size > 0 {
    months_have_the_fees_of_today(months[..months.size - 1], bills, rent_money, today)
  }
}

proof fn months_have_the_fees_of_any_past_day(
  months: [Month],
  bills: [Bill],
  rent_money: [Part],
  today: Date,
  day: Date,
) {
  require months.size <= bills.size
  require every i, month in months { is_month_of_bill(month, bills, i, rent_money, today) }
  claim if day <= today {
    months.sum(it => if it.bill.deadline < day { it.fee } else { 0 })
      == fees_drawn(bills, months.size, rent_money, day)
  }

  if months.size > 0 {
    months_have_the_fees_of_any_past_day(months[..months.size - 1], bills, rent_money, today, day)
  }
}
