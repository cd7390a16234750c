// A payment is the history of what has been said about one sum of money. Only the latest entry
// counts, so a payment that's confirmed again still counts once.
import time { Date }
import server/store
import ../share/money { Amount, Money }
import ./ledger { Receipt }

pub type Note = Text where it.char_count() <= 200, "Keep this to 200 characters."

pub type Reason = Text
  where not it.is_blank() and it.char_count() <= 200, "Give a reason, in up to 200 characters."

pub type Status = reported | withdrawn | confirmed | rejected | moved

pub type ForFees = Money where it > 0, "Enter at least 0.01 for fees and charges."

// `for_fees` is how much of the amount is for fees and charges, and none if it's all rent.
pub data Transfer { amount: Amount, arrived_on: Date, for_fees: ForFees? = none }
  where (for_fees else 0) <= amount,
    "The amount for fees and charges can't be more than the payment."

pub Transfer is store.Row {
  version = 2

  fn upgrade(take old: TransferV1) -> Transfer {
    for_fees = if old.includes_fees { ForFees.of(old.amount) } else { none }
    Transfer { amount: old.amount, arrived_on: old.arrived_on, for_fees }
  }
}

data TransferV1 { amount: Amount, arrived_on: Date, includes_fees: Bool = false }
pub TransferV1 is store.Row

pub data Entry { status: Status, transfer: Transfer, note: Note, author_id: Text, at: Moment }
pub data PaymentId { tenancy_id: Text, number: Int }

// A payment that moves is saved once on each statement, with just what was said there. So nothing
// of one tenant's is ever copied into another's rows.
pub data Payment {
  earlier: List<Entry> = [],
  latest: Entry,
  moved_from: List<PaymentId> = [],  // everywhere that it has been, oldest first
  moved_to: PaymentId? = none,
} where moved_to is none or latest.status is :moved

pub fn Payment.first(self) -> read Entry { @earlier.first() else @latest }

pub fn Payment.then(self, take entry: Entry) -> Payment {
  claim result.earlier == @earlier + [@latest] and identical(result.latest, old entry)
  claim identical(result.first(), @first())
  claim identical(result.moved_from, @moved_from) and identical(result.moved_to, @moved_to)

  Payment { ..self, earlier: @earlier + [@latest], latest: entry }
}

pub fn Payment.has_been_dated(self, day: Date) -> Bool {
  @latest.transfer.arrived_on == day or @earlier.any(it => it.transfer.arrived_on == day)
}

pub fn Payment.was_reported_as_rent(self) -> Bool {
  @first().status is :reported and @first().transfer.for_fees is none
}

// Returns whether this correction would raise the amount for fees above the tenant's. An upgraded
// payment can be above it already, if its whole amount was once corrected upward.
pub fn Payment.is_raised_above_report(self, corrected: Transfer) -> Bool {
  @first().status is :reported
    and corrected.for_fees_or_zero()
      > max(@first().transfer.for_fees_or_zero(), @latest.transfer.for_fees_or_zero())
}

pub fn Transfer.for_fees_or_zero(self) -> Money { @for_fees else 0 }

pub fn Transfer.receipt(self, number: Int) -> Receipt {
  Receipt { number, arrived_on: @arrived_on, amount: @amount, for_fees: @for_fees_or_zero() }
}

// A tenant and a bank can disagree by a few days. It's under a week, so weekly payments differ.
pub fn Transfer.looks_like(self, other: Transfer) -> Bool {
  @amount == other.amount and time.days_between(@arrived_on, other.arrived_on).abs() <= 5
}
