// A statement as a spreadsheet: all that's charged, credited and paid, by date, with a running
// balance.
import csv
import time { Date }
import server/backend { Now, User }
import ../share/money { Currency, Money }
import ./access
import ./reckoning
import ./rent_book { RentBook }
import ./state { State }
import ./tenancy { CreditedMonth }

// A payment's or a credit's amount is negative.
data Line { day: Date, what: Text, amount: Money }

export query as_csv(user: User, now: Now, db: State, id: Text) -> Text {
  written(lines(access.book(db, user, id), db.settings.today(now)), db.settings.currency)
}

fn written(entries: [Line], currency: Currency) -> Text {
  var sheet = csv.Writer.for_people(',', [:general, :words]), balance = Money(0)
  sheet.write_row(["Date", "Entry", "Amount ({currency.code})", "Balance"])
  for line in entries {
    balance += line.amount
    sheet.write_row(["{line.day}", line.what, "{line.amount}", "{balance}"])
  }

  "\u{feff}{sheet.take_text()}"  // Excel needs this mark to read the text as UTF-8.
}

fn lines(book: RentBook, today: Date) -> List<Line> {
  var found = List<Line>()
  for month in reckoning.reckon(book, today).months.filter(it => it.bill.due <= today) {
    bill = month.bill
    found += rent_lines(book.tenancy.credited(bill.month, today), bill.due)
    if month.fee == 0 { continue }

    day = bill.deadline.plus_days(1) else panic("a day has come since the deadline")
    found.push(Line {
      day,
      what: "Late fee for {bill.month} ({month.shortfall} short)",
      amount: month.fee,
    })
  }

  for i, charge in book.tenancy.charges {
    if charge.cancellation is not none { continue }
    found.push(Line {
      day: charge.added_on,
      what: "Charge #{i + 1} ({charge.reason})",
      amount: charge.amount,
    })
  }

  for receipt in reckoning.receipts(book, [:confirmed]) {
    found.push(Line {
      day: receipt.arrived_on,
      what: "Payment #{receipt.number}",
      amount: -receipt.amount,
    })
  }

  found.sorted_by(line => line.day)
}

// A month's agreed rent, and then each of its credits as far as it counts.
fn rent_lines(month: CreditedMonth, due: Date) -> List<Line> {
  rent = Line { day: due, what: "Rent for {month.month}", amount: month.agreed_rent }
  [rent] + month.credits.filter(it => it.counted != 0).map(it => Line {
    day: due,
    what: "Credit for {month.month} ({it.credit.reason})",
    amount: -it.counted,
  })
}
