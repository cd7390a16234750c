// What the claims about notice are written in.
part of notice_period

// Each month that's paid in full, and is due in 30 days or fewer, is still paid under `changed`.
pub spec fn stays_paid(book: RentBook, changed: Tenancy, today: Date) -> Bool {
  now = months_under(book, changed, today)
  every i, month in months_under(book, book.tenancy, today) {
    if worth(month.rent_parts) == month.bill.rent
        and time.days_between(today, month.bill.due) <= 30 {
      now.get(i) is some(same) and worth(same.rent_parts) == same.bill.rent
    }
  }
}

// What the ledger makes of this tenancy's bills and the book's confirmed payments.
spec fn months_under(book: RentBook, tenancy: Tenancy, today: Date) -> [Month] {
  confirmed = receipts(book, [:confirmed])
  ledger.settle(tenancy.bills(today), tenancy.billed_charges(), confirmed, today).months
}
