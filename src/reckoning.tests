import ../share/money { Amount }
import ./helpers { book_with, day, flat, sent }
import ./tenancy { Cancellation }

fn months(book: RentBook, today: Date) -> List<MonthLine> { reckon(book, today).months }

fn balance_on(today: Str, book: RentBook) -> Balance {
  balance(book, reckon(book, day(today)), day(today))
}

test "each month has its standing, up to the next that falls due" {
  book = book_with([sent(1_000, "01-06"), sent(1_300, "02-07")])
  expect months(book, day("2027-04-06")).map(it => it.standing)
    == [:on_time, :paid_late, :overdue, :in_grace, :upcoming]
  expect balance_on("2027-04-06", book)
    == Balance { owed: 1_800, rent: 1_700, overdue_rent: 700, fees: 100, charges: 0, ahead: 0 }
}

test "before a tenancy begins, nothing is owed" {
  expect months(book_with([]), day("2026-06-30")).map(it => it.standing) == [:upcoming]
  expect balance_on("2026-12-31", book_with([])).owed == 0
}

test "money that's paid ahead is all accounted for, however much there is" {
  expect months(book_with([sent(3_500, "01-01")]), day("2027-01-02")).map(it => it.rent_unpaid)
    == [0, 0, 0, 500]
  expect balance_on("2027-01-02", book_with([sent(1_000_000, "01-01")])).ahead == 999_000
}

test "only a confirmed payment counts, but a waiting one is said to clear the fee" {
  status = each(Status.reported, :withdrawn, :rejected)
  january = months(book_with([], others: [(status, sent(1_000, "01-02"))]), day("2027-01-20"))[0]
  expect january.fee == 50 and january.rent_unpaid == 1_000
  expect january.is_cleared_by_reports == (status is :reported)
}

test "the months end with the next rent, or with the last that's billed" {
  (paid, shown, unpaid): (Amount, Int, Money) = each(
    (1_000, 2, 1_000),
    (3_000, 4, 1_000),
    (24_000, 25, 1_000),
    (25_000, 25, 0),
    (26_000, 25, 0),
  )
  lines = months(book_with([sent(paid, "01-01")]), day("2027-01-02"))
  expect lines.size == shown and lines.last()?.rent_unpaid == unpaid
}

test "a charge is paid between two fees, and what it had goes to the second once it's cancelled" {
  late = [sent(1_000, "01-10"), sent(1_000, "02-01"), sent(1_000, "03-09")]
  water = Charge { amount: 80, reason: "Water", added_on: day("2027-02-15") }
  tenancy = Tenancy { ..flat(), charges: [water] }
  expect balance_on("2027-03-10", RentBook { ..book_with(late), tenancy }).owed == 180

  var book = RentBook { ..book_with(late + [sent(100, "03-10", for_fees: 100)]), tenancy }
  lines = reckon(book, day("2027-03-10"))
  expect lines.months[..3].map(it => it.fee_unpaid) == [0, 0, 50] and lines.charges[0].unpaid == 30

  book.tenancy.charges[0].cancellation = Cancellation { reason: "Misread", day: day("2027-03-10") }
  expect balance_on("2027-03-10", book)
    == Balance { owed: 0, rent: 0, overdue_rent: 0, fees: 0, charges: 0, ahead: 0 }
}
