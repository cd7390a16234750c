// Which fees a change would add or remove, so that a form can say so before it's saved.
import time { Date, YearMonth }
import ../share/money { Money }
import ./ledger { Month }
import ./payment { Transfer }
import ./reckoning { Billing, counted_as, receipts }
import ./rent_book { RentBook }
import ./tenancy { Tenancy }

// A fee that a change would add or remove.
pub data FeeChange { key month: YearMonth, fee: Money, is_removed: Bool }

// Returns how the fees would change if this payment counted as `transfer`, or didn't count at all.
pub fn fee_changes(
  book: RentBook,
  number: Int,
  transfer: Transfer?,
  today: Date,
) -> List<FeeChange> {
  claim if counted_as(book, [:confirmed], number) is none { result.all(it => it.is_removed) }

  (billing, counted) = (Billing(book.tenancy, today), receipts(book, [:confirmed]))
  var proposed = counted.filter(it => it.number != number)
  if transfer is some(money) { proposed.push(money.receipt(number)) }

  after = billing.settle(proposed).months
  spec is_new = counted_as(book, [:confirmed], number) is none
  prove if is_new { counted.filter(it => it.number != number) == counted }
  proof if is_new and transfer is some(money) {
    ledger.a_new_payment_adds_no_fee(
      billing.bills,
      billing.charges,
      counted,
      money.receipt(number),
      proposed,
      today,
    )
  }

  changes_between(billing.settle(counted).months, after)
}

// Returns how the fees would change if the tenancy became `changed`, which bills the same months.
pub fn fee_changes_under(book: RentBook, changed: Tenancy, today: Date) -> List<FeeChange> {
  confirmed = receipts(book, [:confirmed])
  changes_between(
    Billing(book.tenancy, today).settle(confirmed).months,
    Billing(changed, today).settle(confirmed).months,
  )
}

fn changes_between(before: [Month], after: [Month]) -> List<FeeChange> {
  require before.size == after.size
  claim if (every i, month in before { 0 <= after[i].fee <= month.fee }) {
    result.all(it => it.is_removed)
  }

  var changes = List<FeeChange>()
  for i, month in before {
    if month.fee == after[i].fee { continue }
    changes.push(FeeChange {
      month: month.bill.month,
      fee: month.bill.late_fee,
      is_removed: month.fee > 0,
    })
  }

  changes
}
