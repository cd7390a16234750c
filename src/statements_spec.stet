// What a statement that is sent has to show of its rent book.
part of statements

spec fn Statement.is_true_to(self, book: RentBook, today: Date) -> Bool {
  opaque

  lines = Lines { months: @months, charges: @charges }
  @today == today
    and reckoning.are_months_of(book, @months, today)
    and reckoning.list_charges(@charges, book.tenancy.charges)
    and reckoning.are_charges_covered(book, @charges, today)
    and reckoning.reach_next_rent(book, @months, today)
    and reckoning.is_oldest_paid_first(@months)
    and reckoning.account_for(book, lines, today)
    and @balance.sums_up(book, lines, today)
}
