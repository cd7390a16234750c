// A payment is the history of what has been said about one sum of money. Only the latest entry
// counts, so a payment that's confirmed again still counts once.
import time { Date }
import ../share/money { Amount, Money }
import ./ledger { Receipt }

pub type Note = Text where it.char_count() <= 200, "Keep this to 200 characters."

pub type Reason = Text
  where not it.is_blank() and it.char_count() <= 200, "Give a reason, in up to 200 characters."

pub type Status = reported | withdrawn | confirmed | rejected

pub data Transfer { amount: Amount, arrived_on: Date, includes_fees: Bool = false }
pub data Entry { status: Status, transfer: Transfer, note: Note, author_id: Text, at: Moment }
pub data Payment { earlier: List<Entry> = [], latest: Entry }

pub fn Payment.first(self) -> read Entry { @earlier.first() else @latest }

pub fn Payment.then(self, take entry: Entry) -> Payment {
  Payment { earlier: @earlier + [@latest], latest: entry }
}

pub fn Payment.was_reported_as_rent(self) -> Bool {
  @first().status is :reported and not @first().transfer.includes_fees
}

pub fn Transfer.receipt(self, number: Int) -> Receipt {
  for_fees: Money = if @includes_fees { @amount } else { 0 }
  Receipt { number, arrived_on: @arrived_on, amount: @amount, for_fees }
}

// A tenant and a bank can disagree by a few days. It's under a week, so weekly payments differ.
pub fn Transfer.looks_like(self, other: Transfer) -> Bool {
  @amount == other.amount and time.days_between(@arrived_on, other.arrived_on).abs() <= 5
}
