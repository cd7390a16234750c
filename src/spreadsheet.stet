// A statement as a spreadsheet: all that's billed, credited and paid, by date, with a running
// balance.
import csv
import time { Date }
import server/backend { Now, User }
import ../share/money { Currency, Money }
import ./access
import ./ledger { Receipt }
import ./reckoning { MonthLine }
import ./rent_book { RentBook }
import ./state { State }
import ./tenancy { Charge, CreditedMonth, Tenancy }

// A payment's or a credit's amount is negative.
data Line { day: Date, what: Text, amount: Money }

export query as_csv(user: User, now: Now, db: State, id: Text) -> Text {
  written(lines(access.book(db, user, id), db.settings.today(now)), db.settings.currency)
}

fn written(entries: [Line], currency: Currency) -> Text {
  var sheet = csv.Writer.for_people(',', [:general, :words]), balance = Money(0)
  sheet.write_row(["Date", "Entry", "Amount ({currency.code})", "Balance"])
  for line in entries {
    balance += line.amount
    sheet.write_row(["{line.day}", line.what, "{line.amount}", "{balance}"])
  }

  "\u{feff}{sheet.take_text()}"  // Excel needs this mark to read the text as UTF-8.
}

fn lines(book: RentBook, today: Date) -> List<Line> {
  // They come to what's owed, less what's paid ahead.
  claim if reckoning.reckon(book, today) returns shown {
    result.sum(it => it.amount) == reckoning.net_owed(book, shown.months, today)
  }

  months = reckoning.reckon(book, today).months
  found = month_lines(book.tenancy, months, today)
    + charge_lines(book.tenancy.charges)
    + payment_lines(reckoning.receipts(book, [:confirmed]))
  prove found.sum(it => it.amount) == reckoning.net_owed(book, months, today)
  found.sorted_by(line => line.day)
}

fn month_lines(tenancy: Tenancy, months: [MonthLine], today: Date) -> List<Line> {
  proved require every i, month in months {
    tenancy.is_bill(i, month.bill) and (month.bill.due <= today or month.fee == 0)
  }

  claim result.sum(it => it.amount) == reckoning.rent_and_fees(months, today)

  var found = List<Line>()
  for at, month in months {
    invariant found.sum(it => it.amount) == reckoning.rent_and_fees(months[..at], today)

    bill = month.bill
    if bill.due > today { continue }
    found += rent_lines(tenancy.credited(bill.month, today), bill.due)
    if month.fee == 0 { continue }

    day = bill.deadline.plus_days(1) else panic("a day has come since the deadline")
    found.push(Line {
      day,
      what: "Late fee for {bill.month} ({month.shortfall} short)",
      amount: month.fee,
    })
  }

  found
}

// A month's agreed rent, and then each of its credits as far as it counts.
fn rent_lines(month: CreditedMonth, due: Date) -> List<Line> {
  claim result.sum(it => it.amount) == month.agreed_rent - month.credits.sum(it => it.counted)

  rent = Line { day: due, what: "Rent for {month.month}", amount: month.agreed_rent }
  [rent] + month.credits.filter(it => it.counted != 0).map(it => Line {
    day: due,
    what: "Credit for {month.month} ({it.credit.reason})",
    amount: -it.counted,
  })
}

fn charge_lines(charges: [Charge]) -> List<Line> {
  claim result.sum(it => it.amount) == charges.sum(it => it.billed())

  var found = List<Line>()
  for i, charge in charges {
    if charge.cancellation is not none { continue }
    found.push(Line {
      day: charge.added_on,
      what: "Charge #{i + 1} ({charge.reason})",
      amount: charge.amount,
    })
  }

  found
}

fn payment_lines(receipts: [Receipt]) -> List<Line> {
  claim result.sum(it => it.amount) == -ledger.sent(receipts)

  var found = List<Line>()
  for receipt in receipts {
    found.push(Line {
      day: receipt.arrived_on,
      what: "Payment #{receipt.number}",
      amount: -receipt.amount,
    })
  }

  found
}
