import ./tenancy { GraceDays, day }

// January to April cost 1,000 each. They're due on the 1st, and draw a fee of 50 after the 6th.
pub fn four_bills() -> List<Bill> {
  [1, 2, 3, 4].map(n => Bill {
    month: day("2027-0{n}-01").year_month(),
    due: day("2027-0{n}-01"),
    deadline: day("2027-0{n}-06"),
    rent: 1_000,
    late_fee: 50,
  })
}

fn paid(number: Int, on: Str, amount: Amount, for_fees: Money = 0) -> Receipt {
  Receipt { number, arrived_on: day("2027-{on}"), amount, for_fees }
}

fn settled(today: Str, receipts: [Receipt]) -> List<Month> {
  settle(four_bills(), receipts, day("2027-{today}"))
}

fn listed(parts: [Part]) -> Text { parts.map(part => "#{part.number} {part.amount}").join(", ") }

test "a month isn't late until its last day of grace is over" {
  expect settled("01-06", [])[0].fee == 0
  expect settled("01-07", [])[0].fee == 50
  expect settled("01-31", [paid(1, "01-06", 1_000)])[0].fee == 0
  expect settled("01-31", [paid(1, "01-07", 1_000)])[0].fee == 50
}

test "a cent short is late, and the shortfall is exact" {
  january = settled("01-31", [paid(1, "01-02", 999.99)])[0]
  expect january.shortfall == 0.01 and january.fee == 50
}

test "a month that stays unpaid draws one fee, and is never short by more than its rent" {
  months = settled("12-31", [])
  expect months.all(month => month.fee == 50 and month.shortfall == 1_000)
}

test "money goes to the oldest rent first, in the order that it arrived" {
  months = settled("02-28", [paid(1, "02-01", 1_000), paid(2, "01-03", 600)])
  expect months.map(it => listed(it.rent_parts)) == ["#2 600.00, #1 400.00", "#1 600.00", "", ""]
  expect months.map(it => it.shortfall) == [400, 400, 0, 0]
}

test "an unpaid fee doesn't make the next month late, even if that's paid early" {
  (on, for_fees): (Str, Money) = (each("01-28", "02-01", "02-06"), each(0, 50, 999.99, 1_000))
  months = settled("02-28", [paid(1, "01-10", 1_000), paid(2, on, 1_000, for_fees: for_fees)])
  if on == "01-28" and for_fees == 1_000 {
    // None of this was sent as rent, and none was due, so it pays the fee that it named.
    expect listed(months[0].fee_parts) == "#2 50.00" and months[1].shortfall == 50
  } else {
    expect months.map(it => it.fee) == [50, 0, 0, 0] and months[0].fee_parts.is_empty()
  }
}

test "the amount for fees finishes one later month, but not a second" {
  months = settled("01-31", [paid(1, "01-10", 1_000), paid(2, "01-20", 2_000, for_fees: 1_999)])
  expect listed(months[0].fee_parts) == "#2 50.00"
  expect months.map(it => total(it.rent_parts)) == [1_000, 1_000, 950, 0]
}

test "an unpaid fee takes nothing from rent that's paid early in halves" {
  months = settled("02-28", [paid(1, "01-10", 1_000), paid(2, "01-15", 500), paid(3, "01-30", 500)])
  expect months.map(it => it.fee) == [50, 0, 0, 0]
}

test "a payment that includes fees pays the rent that's due, then the fees, then later rent" {
  months = settled("01-31", [paid(1, "01-10", 1_080, for_fees: 1_080)])
  expect months.map(it => listed(it.rent_parts)) == ["#1 1000.00", "#1 30.00", "", ""]
  expect listed(months[0].fee_parts) == "#1 50.00"
}

test "rent comes before fees from the day that it's due" {
  late = paid(1, "01-10", 1_000)
  expect total(settled("02-02", [late, paid(2, "01-31", 50, for_fees: 50)])[0].fee_parts) == 50
  expect total(settled("02-02", [late, paid(2, "02-01", 50, for_fees: 50)])[0].fee_parts) == 0
}

test "a fee that was paid stays paid when a later month is missed" {
  months = settled("02-28", [paid(1, "01-10", 1_050, for_fees: 1_050)])
  expect listed(months[0].fee_parts) == "#1 50.00" and months[1].shortfall == 1_000
}

test "a fee can be paid by itself, on the same day as the rent" {
  months = settled("01-31", [paid(1, "01-10", 50, for_fees: 50), paid(2, "01-10", 1_000)])
  expect listed(months[0].fee_parts) == "#1 50.00"
}

test "two payments of one day that come to what's owed pay it, whichever is entered first" {
  (small, large) = each((2, 3), (3, 2))
  months = settled("02-28", [
    paid(1, "01-10", 1_000),
    paid(small, "02-10", 50, for_fees: 50),
    paid(large, "02-10", 1_050, for_fees: 50),
  ])

  expect months.map(it => total(it.fee_parts)) == [50, 50, 0, 0]
  expect months.map(it => total(it.rent_parts)) == [1_000, 1_000, 0, 0]
}

test "a payment that's entered late removes a fee, and what was paid for it goes to rent" {
  known = [paid(1, "01-02", 900), paid(2, "01-10", 150, for_fees: 150)]
  expect settled("01-31", known)[0].fee == 50
  months = settled("01-31", known + [paid(3, "01-04", 100)])
  expect months[0].fee == 0 and listed(months[1].rent_parts) == "#2 150.00"
}

test "what's over when all the rent is paid goes to fees" {
  expect listed(settled("01-31", [paid(1, "01-10", 4_020)])[0].fee_parts) == "#1 20.00"
  expect total(settled("01-31", [paid(1, "01-10", 4_050, for_fees: 25)])[0].fee_parts) == 50
}

test "a payment that's meant for one of two fees leaves the rest of itself for rent" {
  months = settled("03-08", [
    paid(1, each("01-07", "01-10"), 1_000),
    paid(2, "02-10", 1_000),
    paid(3, "02-20", 550, for_fees: 50),
    paid(4, "03-01", 500),
  ])

  expect months.map(it => it.fee) == [50, 50, 0, 0]
  expect months.map(it => listed(it.fee_parts)) == ["#3 50.00", "", "", ""]
  expect listed(months[2].rent_parts) == "#3 500.00, #4 500.00"
}

// The claim that no money is lost leaves this out. It takes a clock that's been set back.
test "what tomorrow's payment gives a fee is held until that fee is drawn" {
  tomorrows = [paid(1, "01-07", 1_050, for_fees: 50)]
  months = settled("01-06", tomorrows)
  expect months.map(it => total(it.rent_parts) + total(it.fee_parts)) == [1_000, 0, 0, 0]
  expect listed(settled("01-07", tomorrows)[0].fee_parts) == "#1 50.00"
}

// ## Generated histories

// A history is drawn in notes of 50, so that its sums often land exactly on a rent or a fee.
pub type Notes = Int where 1 <= it <= 42
pub type DayOfHistory = Int where 0 <= it <= 110
pub data Drawn { on: DayOfHistory, notes: Notes, meant: Meant? }
type History = List<Drawn> where it.size <= 8

// How much of a payment is meant for fees, if it's that large.
pub table Meant | notes: Int {
  one_fee       | 1
  two_fees      | 2
  all_of_it     | 42
}

pub fn Drawn.notes_for_fees(self) -> Int { min(@notes, @meant?.notes else 0) }

pub fn nth_day(n: Int) -> Date {
  day("2026-12-25").plus_days(n) else panic("that's a day in 2026 or 2027")
}

// Each month has its own terms, so a fee can be over the rent, and deadlines can be out of order.
data Lease { first_due: FirstDue, months: LeaseMonths }
data DrawnTerms { rent: RentNotes, grace_days: GraceDays, late_fee: FeeNotes }
type FirstDue = Int where -90 <= it <= 37  // September 26 to January 31
type LeaseMonths = List<DrawnTerms> where it.size <= 9
type RentNotes = Int where 0 <= it <= 42  // A month that's credited in full has none.
type FeeNotes = Int where 0 <= it <= 4

fn Lease.bills(self) -> List<Bill> {
  List.filled_by(@months.size, i => {
    due = nth_day(@first_due).plus_months(i) else panic("that's a day in 2026 or 2027")
    Bill {
      month: due.year_month(),
      due,
      deadline: due.plus_days(@months[i].grace_days) else panic("so is that"),
      rent: Money(50) * @months[i].rent,
      late_fee: Money(50) * @months[i].late_fee,
    }
  })
}

fn receipts_in(history: [Drawn]) -> List<Receipt> {
  List.filled_by(history.size, i => Receipt {
    number: i + 1,
    arrived_on: nth_day(history[i].on),
    amount: Money(50) * history[i].notes,
    for_fees: Money(50) * history[i].notes_for_fees(),
  })
}

// In the model, each month has an envelope, which holds the payment's number for each note in it.
pub data Envelope { bill: Bill, rent: List<Int> = [], fee: List<Int> = [], notes_short: Int = 0 }

fn notes_in(money: Money) -> Int { money.units / 5_000 }

fn Envelope.rent_wanted(self) -> Int { notes_in(@bill.rent) - @rent.size }

fn Envelope.wants_fee(self) -> Bool { @notes_short > 0 and @fee.size < notes_in(@bill.late_fee) }

// A slow model, which lives through each day and files one note at a time.
pub fn file_by_hand(history: [Drawn], bills: [Bill]) -> List<Envelope> {
  var envelopes = bills.map(bill => Envelope { bill }), drawer = List<Int>()
  numbered = List.filled_by(history.size, i => (i + 1, history[i]))
  all_rent = numbered.filter(((_, it)) => it.meant is none)
  with_fees = numbered
    .filter(((_, it)) => it.meant is not none)
    .sorted_by(((_, it)) => (it.notes_for_fees() - it.notes, it.notes))
  for n in -90..=110 {
    for (number, drawn) in all_rent + with_fees {
      if drawn.on == n { file(edit envelopes, edit drawer, number, drawn) }
    }

    for edit envelope in envelopes {
      if envelope.bill.deadline == nth_day(n) { envelope.notes_short = envelope.rent_wanted() }
    }
  }

  for edit envelope in envelopes {
    while envelope.wants_fee() and not drawer.is_empty() { envelope.fee.push(drawer.remove(0)) }
  }

  envelopes
}

// A payment's own rent is filed first, and then its notes for fees.
fn file(edit envelopes: List<Envelope>, edit drawer: List<Int>, number: Int, drawn: Drawn) {
  var has_own_rent = Set<Int>()
  for in_hand in reverse 1..=drawn.notes {
    is_for_fees = in_hand <= drawn.notes_for_fees()
    open_rent = envelopes.find_where(it => it.rent_wanted() > 0)
    open_fee = envelopes.find_where(it => it.wants_fee())
    is_rent_first = open_rent is some(i)
      and (envelopes[i].bill.due <= nth_day(drawn.on)
        or (has_own_rent.has(i) and in_hand >= envelopes[i].rent_wanted()))
    if is_for_fees and not is_rent_first and open_fee is some(i) {
      envelopes[i].fee.push(number)
    } else if open_rent is some(i) {
      envelopes[i].rent.push(number)
      if not is_for_fees { has_own_rent.add(i) }
    } else {
      drawer.push(number)
    }
  }
}

pub fn as_notes(parts: [Part]) -> List<Int> {
  parts.flat_map(part => List.filled(notes_in(part.amount), part.number))
}

fn at_the_end(history: [Drawn], bills: [Bill]) -> List<Month> {
  settle(bills, receipts_in(history), nth_day(111))
}

fn expect_as_filed_by_hand(history: [Drawn], bills: [Bill]) {
  envelopes = file_by_hand(history, bills)
  for i, month in at_the_end(history, bills) {
    expect as_notes(month.rent_parts) == envelopes[i].rent
    expect as_notes(month.fee_parts) == envelopes[i].fee
    expect month.shortfall == Money(50) * envelopes[i].notes_short
  }
}

test "the ledger agrees with filing each note by hand" (history: History, lease: Lease) {
  for bills in [four_bills(), lease.bills()] { expect_as_filed_by_hand(history, bills) }
}

// Few drawn histories have spare money and several fees unpaid, which is when the figure matters.
fn arrears_paid_on(on: DayOfHistory, bills: [Bill]) -> List<Drawn> {
  bills
    .filter(bill => bill.due <= nth_day(on) and bill.rent > 0)
    .map(bill => Drawn { on, notes: notes_in(bill.rent), meant: none })
}

test "it agrees too once all the rent has been paid late, on February 7" (
  history: History,
  lease: Lease,
) {
  later = history.map(it => Drawn { ..it, on: 44 + it.on / 2 })
  for bills in [four_bills(), lease.bills()] {
    expect_as_filed_by_hand(arrears_paid_on(44, bills) + later, bills)
  }
}

fn totals(months: [Month]) -> List<(Money, Money, Money, Money)> {
  months.map(it => (it.shortfall, it.fee, total(it.rent_parts), total(it.fee_parts)))
}

// The payments fall on just two days, February 10 and March 2, so that they often share one.
test "the order in which payments are entered changes no month's figures" (
  history: History,
  lease: Lease,
) {
  crowded = history.map(it => Drawn { ..it, on: 47 + it.on % 2 * 20 })
  for bills in [four_bills(), lease.bills()] {
    entered = arrears_paid_on(20, bills) + crowded
    expected = totals(at_the_end(entered, bills))
    for i in 1..entered.size {
      var reordered = copy entered
      reordered.swap(0, i)
      expect totals(at_the_end(reordered, bills)) == expected
    }

    expect_as_filed_by_hand(entered, bills)
  }
}

test "a month's shortfall and the payments that were in time add up to its rent" (
  history: History,
  lease: Lease,
) {
  for bills in [four_bills(), lease.bills()] {
    for month in at_the_end(history, bills).filter(it => it.bill.deadline <= nth_day(110)) {
      in_time = month.rent_parts.filter(part => part.arrived_on <= month.bill.deadline)
      expect total(in_time) + month.shortfall == month.bill.rent
    }
  }
}

test "confirming a new payment never adds a fee" (history: History, extra: Drawn, lease: Lease) {
  for bills in [four_bills(), lease.bills()] {
    before = at_the_end(history, bills)
    for i, month in at_the_end(history + [extra], bills) {
      expect month.shortfall <= before[i].shortfall
    }
  }
}

fn owed_on(today: Date, bills: [Bill], receipts: [Receipt]) -> (Money, Money) {
  due = settle(bills, receipts, today).filter(it => it.bill.due <= today)
  (due.sum(it => it.bill.rent - total(it.rent_parts)), due.sum(it => it.fee - total(it.fee_parts)))
}

// The rent is paid late, up to some day that may be before today or after it.
test "paying just what's owed leaves nothing owed" (
  history: History,
  lease: Lease,
  paid_through: DayOfHistory,
) {
  today = nth_day(70)
  earlier = history.filter(it => it.on < 70 or (it.on == 70 and it.meant is none))
  for bills in [four_bills(), lease.bills()] {
    arrears = arrears_paid_on(paid_through, bills).map(it => Drawn { ..it, on: 60 })
    receipts = receipts_in(arrears + earlier)
    (rent, for_fees) = owed_on(today, bills, receipts)
    amount = Amount.of(rent + for_fees) else continue
    paying = Receipt { number: receipts.size + 1, arrived_on: today, amount, for_fees }
    expect owed_on(today, bills, receipts + [paying]) == (0, 0)
  }
}

test "a waiver, a credit or easier terms never leave any month shorter" (
  history: History,
  lease: Lease,
) {
  for bills in [four_bills(), lease.bills()] {
    entered = arrears_paid_on(20, bills) + history
    before = at_the_end(entered, bills)
    for at, bill in bills {
      longer = bill.deadline.plus_days(10) else panic("that's a day in 2026 or 2027")
      for eased in [
        Bill { ..bill, late_fee: 0 },
        Bill { ..bill, rent: max(0, bill.rent - 25) },
        Bill { ..bill, rent: 0 },
        Bill { ..bill, deadline: longer },
      ] {
        var changed = copy bills
        changed[at] = eased
        for i, month in at_the_end(entered, changed) {
          expect month.shortfall <= before[i].shortfall
        }
      }
    }
  }
}

test "the same months are late as if there were no fees, while none is paid" (
  history: History,
  lease: Lease,
) {
  rent_only = history.map(drawn => Drawn { ..drawn, meant: none })
  for bills in [four_bills(), lease.bills()] {
    without_fees = bills.map(bill => Bill { ..bill, late_fee: 0 })
    expect at_the_end(rent_only, bills).map(it => it.shortfall)
      == at_the_end(rent_only, without_fees).map(it => it.shortfall)
  }
}
