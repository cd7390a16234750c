import ./helpers { day, flat, month_of, usual_terms }

test "rent that's due on the 31st is due on a short month's last day, and grace runs on from that" {
  bills = Tenancy { ..flat(), first_due: day("2027-12-31") }.bills(day("2028-01-01"))[..4]
  expect bills.map(it => "{it.due}") == ["2027-12-31", "2028-01-31", "2028-02-29", "2028-03-31"]
  expect bills.map(it => "{it.deadline}")
    == ["2028-01-05", "2028-02-05", "2028-03-05", "2028-04-05"]
}

test "new terms last until the next change, and setting them back takes a change away" {
  var tenancy = Tenancy { ..flat(), last_month: month_of(5) }
  tenancy.set_terms(month_of(4), Terms { ..usual_terms, rent: 1_100 })
  tenancy.set_terms(month_of(2), Terms { ..usual_terms, rent: 900 })
  expect tenancy.bills(day("2027-01-01")).map(it => it.rent) == [1_000, 900, 900, 1_100, 1_100]

  tenancy.set_terms(month_of(2), usual_terms)
  tenancy.set_terms(month_of(1), Terms { ..usual_terms, rent: 500 })
  expect tenancy.bills(day("2027-01-01")).map(it => it.rent) == [500, 500, 500, 1_100, 1_100]
  expect tenancy.changes.size == 1
}

// With only three rents, a change often sets an earlier one back.
table Price | rent: Amount {
  low       | 900
  usual     | 1_000
  high      | 1_100
}

test "setting terms agrees with rewriting a list of each month's rent" (
  steps: [(time.Month, Price)],
) {
  var tenancy = Tenancy { ..flat(), last_month: month_of(12) }
  var listed = List.filled(12, Price.usual)
  for (month, price) in steps {
    tenancy.set_terms(month_of(month), Terms { ..usual_terms, rent: price.rent })
    replaced = listed[month - 1]
    for i in month - 1..12 {
      if listed[i] != replaced { break }
      listed[i] = price
    }

    expect tenancy.bills(day("2027-01-01")).map(it => it.rent) == listed.map(it => it.rent)
  }
}

type Days = Int where 0 <= it <= 45

// Rent is due on the 31st, so that it's often due on a shorter month's last day.
test "a month can draw a fee unless it has been added when it was due" (
  steps: [(Days, time.Month?)],
) {
  var tenancy = Tenancy { ..flat(), first_due: day("2027-01-31") }
  var today = day("2027-01-01"), billed = 12, fees = List.filled(12, usual_terms.late_fee)
  for (days, last) in steps {
    today = today.plus_days(days) else panic("it's before the year 9999")
    tenancy.set_last_month(last.map(month_of), today)
    for n in billed + 1..=(last else 12) {
      if month_of(n).last_day() <= today { fees[n - 1] = 0 }
    }

    billed = last else 12
    expect tenancy.bills(today)[..billed].map(it => it.late_fee) == fees[..billed]
  }
}
