// A move adds no fee to the statement that receives the payment.
part of moves

// `after` is what `move` saves.
pub proof fn a_move_adds_no_fee(
  before: State,
  after: State,
  from: PaymentId,
  to_id: Text,
  entry: Entry,
  reader: User,
  today: Date,
) {
  require after.moves(before, from, to_id, entry), entry.status is :confirmed
  claim if access.book(before, reader, to_id) returns old_book
      and access.book(after, reader, to_id) returns book
      and reckoning.reckon(old_book, today) returns was
      and reckoning.reckon(book, today) returns now {
    every i, shown in now.months { shown.fee <= (was.months.get(i)?.fee else 0) }
  }

  if access.book(before, reader, to_id) returns old_book
      and access.book(after, reader, to_id) returns book {
    number = before.next_number(to_id)
    prove book.payments.has(number) and not old_book.payments.has(number)
    prove book.payments.get(number) is some(arrived) and after.holds_payment(to_id, number, arrived)
    prove every other: Int {
      other == number
        or identical(after.payments.row((to_id, other)), before.payments.row((to_id, other)))
    }

    prove every other, payment in old_book.payments {
      other != number and after.holds_payment(to_id, other, payment)
    }

    prove every other, _ in old_book.payments { book.payments.has(other) }
    prove every other, _ in old_book.payments {
      book.payments.get(other) is some(same) and after.holds_payment(to_id, other, same)
    }

    prove every other, payment in old_book.payments {
      identical(book.payments.get(other), some(payment))
    }

    prove every other, _ in book.payments { other == number or old_book.payments.has(other) }
    reckoning.confirming_adds_no_fee(old_book, book, number, today)
  }
}
