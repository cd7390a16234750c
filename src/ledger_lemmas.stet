// What the ledger's proofs need along the way. No claim on `settle` is written in these words.
part of ledger

// A fee that was drawn before a payment arrived is still there after it, and on any later day.
proof fn fees_stay_drawn(bills: [Bill], count: Int, kept: [Part], part: Part, day: Date) {
  require part.arrived_on <= day
  claim fees_drawn(bills, count, kept, part.arrived_on)
    <= fees_drawn(bills, count, kept + [part], day)

  if count > 0 { fees_stay_drawn(bills, count - 1, kept, part, day) }
}

proof fn only_drawn_fees_are_paid(bills: [Bill], receipts: [Receipt], day: Date) {
  require is_in_order(receipts), have_arrived(receipts, day)

  spec kept = kept_for_rent(bills, receipts)
  claim sent(receipts) - worth(kept) <= fees_drawn(bills, bills.size, kept, day)

  if receipts.last() is some(last) {
    earlier = receipts[..receipts.size - 1]
    only_drawn_fees_are_paid(bills, earlier, last.arrived_on)
    fees_stay_drawn(bills, bills.size, kept_for_rent(bills, earlier), kept[earlier.size], day)
  }
}
