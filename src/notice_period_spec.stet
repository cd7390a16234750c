// What the claims about notice are written in.
part of notice_period

// Each month that's paid in full, and is due in 30 days or fewer, is still paid under `changed`.
pub spec fn stays_paid(book: RentBook, changed: Tenancy, today: Date) -> Bool {
  confirmed = receipts(book, [:confirmed])
  now = ledger.settle(changed.bills(today), changed.billed_charges(), confirmed, today).months
  every i, month in ledger.settle(
    book.tenancy.bills(today),
    book.tenancy.billed_charges(),
    confirmed,
    today,
  ).months {
    if worth(month.rent_parts) == month.bill.rent
        and time.days_between(today, month.bill.due) <= 30 {
      now.get(i) is some(same) and worth(same.rent_parts) == same.bill.rent
    }
  }
}
