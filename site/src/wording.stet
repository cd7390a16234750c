// How amounts, dates and statuses are written.
import locale
import time { Date, YearMonth }
import ../../share/money { Currency, Money }
import ../../src/ledger { Part }
import ../../src/payment { Status, Transfer }
import ../../src/reckoning { Standing }
import ../../src/statements { OtherEnd }

pub fn cash(amount: Money, currency: Currency) -> Text { locale.money(amount, currency.code) }

pub fn short_date(day: Date) -> Text { locale.date(day, :month_and_day) }

pub fn month_title(month: YearMonth) -> Text { locale.date(month.first_day(), :month_and_year) }

pub fn short_month(month: YearMonth) -> Text {
  "{locale.month_name(month.month, short: true)} {month.year}"
}

pub fn amount_and_day(transfer: Transfer, currency: Currency) -> Text {
  "{cash(transfer.amount, currency)} on {locale.date(transfer.arrived_on)}"
}

pub fn whereabouts(end: OtherEnd) -> Text {
  match end {
    :known(home, number) => "{home} (payment #{number})"
    :another_tenants => "another tenant's statement"
  }
}

// A payment can give a fee or a charge two parts: what it said was for fees, and what rent left
// over. They're shown as one.
pub fn by_payment(parts: [Part]) -> List<Part> {
  var joined = Map<Int, Part>()
  for part in parts {
    joined.get_or_insert(part.number, Part { ..part, amount: 0 }).amount += part.amount
  }

  joined.values()
}

pub table standing_label(standing: Standing) -> Str {
  :upcoming  => "Upcoming"
  :in_grace  => "Due"
  :overdue   => "Overdue"
  :paid_late => "Paid late"
  :on_time   => "On time"
}

pub table standing_tone(standing: Standing) -> Literal {
  :upcoming  => ""
  :in_grace  => "primary"
  :overdue   => "danger"
  :paid_late => "warning"
  :on_time   => "success"
}

pub table status_label(status: Status) -> Str {
  :reported  => "Waiting"
  :withdrawn => "Withdrawn"
  :confirmed => "Confirmed"
  :rejected  => "Not received"
  :moved     => "Moved"
}

pub table status_tone(status: Status) -> Literal {
  :reported  => "primary"
  :withdrawn => ""
  :confirmed => "success"
  :rejected  => "danger"
  :moved     => ""
}

// This is said of a fee that would be waived, and of a charge that would be cancelled.
pub const forgiven_for_good =
  "This can't be undone. Anything that was paid for it goes to other fees and charges, or to rent."
