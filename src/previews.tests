import ./helpers { book_with, day, sent }

test "a preview names each fee that would come or go" {
  (book, today) = (book_with([sent(1_000, "01-02")]), day("2027-02-20"))
  (january, february) = (YearMonth { year: 2027, month: 1 }, YearMonth { year: 2027, month: 2 })
  expect fee_changes(book, 2, sent(1_000, "02-06"), today)
    == [FeeChange { month: february, fee: 50, is_removed: true }]
  expect fee_changes(book, 2, sent(1_000, "02-07"), today) == []
  expect fee_changes(book, 1, each(none, some(sent(999, "01-02"))), today)
    == [FeeChange { month: january, fee: 50, is_removed: false }]
}
