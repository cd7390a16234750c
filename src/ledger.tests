import ./tenancy { day }

// January to April cost 1,000 each. They're due on the 1st, and draw a fee of 50 after the 6th.
fn four_bills() -> List<Bill> {
  [1, 2, 3, 4].map(n => Bill {
    month: day("2027-0{n}-01").year_month(),
    due: day("2027-0{n}-01"),
    deadline: day("2027-0{n}-06"),
    rent: 1_000,
    late_fee: 50,
  })
}

fn paid(number: Int, on: Str, amount: Amount, includes_fees: Bool = false) -> Receipt {
  Receipt { number, arrived_on: day("2027-{on}"), amount, includes_fees }
}

fn settled(today: Str, receipts: [Receipt]) -> List<Month> {
  settle(four_bills(), receipts, day("2027-{today}"))
}

fn listed(parts: [Part]) -> Text { parts.map(part => "#{part.number} {part.amount}").join(", ") }

test "a month isn't late until its last day of grace is over" {
  expect settled("01-06", [])[0].fee == 0
  expect settled("01-07", [])[0].fee == 50
  expect settled("01-31", [paid(1, "01-06", 1_000)])[0].fee == 0
  expect settled("01-31", [paid(1, "01-07", 1_000)])[0].fee == 50
}

test "a cent short is late, and the shortfall is exact" {
  january = settled("01-31", [paid(1, "01-02", 999.99)])[0]
  expect january.shortfall == 0.01 and january.fee == 50
}

test "a month that stays unpaid draws one fee, and is never short by more than its rent" {
  months = settled("12-31", [])
  expect months.all(month => month.fee == 50 and month.shortfall == 1_000)
}

test "money goes to the oldest rent first, in the order that it arrived" {
  months = settled("02-28", [paid(1, "02-01", 1_000), paid(2, "01-03", 600)])
  expect months.map(it => listed(it.rent_parts)) == ["#2 600.00, #1 400.00", "#1 600.00", "", ""]
  expect months.map(it => it.shortfall) == [400, 400, 0, 0]
}

test "an unpaid fee doesn't make the next month late, even if that's paid early" {
  february = paid(2, each("01-28", "02-01", "02-06"), 1_000, includes_fees: each(false, true))
  months = settled("02-28", [paid(1, "01-10", 1_000), february])
  expect months.map(it => it.fee) == [50, 0, 0, 0] and months[0].fee_parts.is_empty()
}

test "an unpaid fee takes nothing from rent that's paid early in halves" {
  months = settled("02-28", [paid(1, "01-10", 1_000), paid(2, "01-15", 500), paid(3, "01-30", 500)])
  expect months.map(it => it.fee) == [50, 0, 0, 0]
}

test "a payment that includes fees pays the rent that's due, then the fees, then later rent" {
  months = settled("01-31", [paid(1, "01-10", 1_080, includes_fees: true)])
  expect months.map(it => listed(it.rent_parts)) == ["#1 1000.00", "#1 30.00", "", ""]
  expect listed(months[0].fee_parts) == "#1 50.00"
}

test "a fee that was paid stays paid when a later month is missed" {
  months = settled("02-28", [paid(1, "01-10", 1_050, includes_fees: true)])
  expect listed(months[0].fee_parts) == "#1 50.00" and months[1].shortfall == 1_000
}

test "a fee can be paid by itself, on the same day as the rent" {
  months = settled("01-31", [paid(1, "01-10", 50, includes_fees: true), paid(2, "01-10", 1_000)])
  expect listed(months[0].fee_parts) == "#1 50.00"
}

test "a payment that's entered late removes a fee, and what was paid for it goes to rent" {
  known = [paid(1, "01-02", 900), paid(2, "01-10", 150, includes_fees: true)]
  expect settled("01-31", known)[0].fee == 50
  months = settled("01-31", known + [paid(3, "01-04", 100)])
  expect months[0].fee == 0 and listed(months[1].rent_parts) == "#2 150.00"
}
