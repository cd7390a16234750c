import ./helpers { day }
import ./ledger_model { DayOfHistory, Drawn, as_notes, file_by_hand, four_bills, notes_in, nth_day }
import ./tenancy { GraceDays }

fn paid(number: Int, on: Str, amount: Amount, for_fees: Money = 0) -> Receipt {
  Receipt { number, arrived_on: day("2027-{on}"), amount, for_fees }
}

fn settled(today: Str, receipts: [Receipt]) -> List<Month> {
  settle(four_bills(), [], receipts, day("2027-{today}")).months
}

fn listed(parts: [Part]) -> Text { parts.map(part => "#{part.number} {part.amount}").join(", ") }

test "a month isn't late until its last day of grace is over" {
  expect settled("01-06", [])[0].fee == 0
  expect settled("01-07", [])[0].fee == 50
  expect settled("01-31", [paid(1, "01-06", 1_000)])[0].fee == 0
  expect settled("01-31", [paid(1, "01-07", 1_000)])[0].fee == 50
}

test "a cent short is late, and the shortfall is exact" {
  january = settled("01-31", [paid(1, "01-02", 999.99)])[0]
  expect january.shortfall == 0.01 and january.fee == 50
}

test "a month that stays unpaid draws one fee, and is never short by more than its rent" {
  months = settled("12-31", [])
  expect months.all(month => month.fee == 50 and month.shortfall == 1_000)
}

test "money goes to the oldest rent first, in the order that it arrived" {
  months = settled("02-28", [paid(1, "02-01", 1_000), paid(2, "01-03", 600)])
  expect months.map(it => listed(it.rent_parts)) == ["#2 600.00, #1 400.00", "#1 600.00", "", ""]
  expect months.map(it => it.shortfall) == [400, 400, 0, 0]
}

test "an unpaid fee doesn't make the next month late, even if that's paid early" {
  (on, for_fees): (Str, Money) = (each("01-28", "02-01", "02-06"), each(0, 50, 999.99, 1_000))
  months = settled("02-28", [paid(1, "01-10", 1_000), paid(2, on, 1_000, for_fees: for_fees)])
  if on == "01-28" and for_fees == 1_000 {
    // None of this was sent as rent, and none was due, so it pays the fee that it named.
    expect listed(months[0].fee_parts) == "#2 50.00" and months[1].shortfall == 50
  } else {
    expect months.map(it => it.fee) == [50, 0, 0, 0] and months[0].fee_parts.is_empty()
  }
}

test "the amount for fees finishes one later month, but not a second" {
  months = settled("01-31", [paid(1, "01-10", 1_000), paid(2, "01-20", 2_000, for_fees: 1_999)])
  expect listed(months[0].fee_parts) == "#2 50.00"
  expect months.map(it => total(it.rent_parts)) == [1_000, 1_000, 950, 0]
}

test "an unpaid fee takes nothing from rent that's paid early in halves" {
  months = settled("02-28", [paid(1, "01-10", 1_000), paid(2, "01-15", 500), paid(3, "01-30", 500)])
  expect months.map(it => it.fee) == [50, 0, 0, 0]
}

test "a payment that includes fees pays the rent that's due, then the fees, then later rent" {
  months = settled("01-31", [paid(1, "01-10", 1_080, for_fees: 1_080)])
  expect months.map(it => listed(it.rent_parts)) == ["#1 1000.00", "#1 30.00", "", ""]
  expect listed(months[0].fee_parts) == "#1 50.00"
}

test "rent comes before fees from the day that it's due" {
  late = paid(1, "01-10", 1_000)
  expect total(settled("02-02", [late, paid(2, "01-31", 50, for_fees: 50)])[0].fee_parts) == 50
  expect total(settled("02-02", [late, paid(2, "02-01", 50, for_fees: 50)])[0].fee_parts) == 0
}

test "a fee that was paid stays paid when a later month is missed" {
  months = settled("02-28", [paid(1, "01-10", 1_050, for_fees: 1_050)])
  expect listed(months[0].fee_parts) == "#1 50.00" and months[1].shortfall == 1_000
}

test "a fee can be paid by itself, on the same day as the rent" {
  months = settled("01-31", [paid(1, "01-10", 50, for_fees: 50), paid(2, "01-10", 1_000)])
  expect listed(months[0].fee_parts) == "#1 50.00"
}

test "two payments of one day that come to what's owed pay it, whichever is entered first" {
  (small, large) = each((2, 3), (3, 2))
  months = settled("02-28", [
    paid(1, "01-10", 1_000),
    paid(small, "02-10", 50, for_fees: 50),
    paid(large, "02-10", 1_050, for_fees: 50),
  ])

  expect months.map(it => total(it.fee_parts)) == [50, 50, 0, 0]
  expect months.map(it => total(it.rent_parts)) == [1_000, 1_000, 0, 0]
}

test "a payment that's entered late removes a fee, and what was paid for it goes to rent" {
  known = [paid(1, "01-02", 900), paid(2, "01-10", 150, for_fees: 150)]
  expect settled("01-31", known)[0].fee == 50
  months = settled("01-31", known + [paid(3, "01-04", 100)])
  expect months[0].fee == 0 and listed(months[1].rent_parts) == "#2 150.00"
}

test "what's over when all the rent is paid goes to fees" {
  expect listed(settled("01-31", [paid(1, "01-10", 4_020)])[0].fee_parts) == "#1 20.00"
  expect total(settled("01-31", [paid(1, "01-10", 4_050, for_fees: 25)])[0].fee_parts) == 50
}

test "a payment that's meant for one of two fees leaves the rest of itself for rent" {
  months = settled("03-08", [
    paid(1, each("01-07", "01-10"), 1_000),
    paid(2, "02-10", 1_000),
    paid(3, "02-20", 550, for_fees: 50),
    paid(4, "03-01", 500),
  ])

  expect months.map(it => it.fee) == [50, 50, 0, 0]
  expect months.map(it => listed(it.fee_parts)) == ["#3 50.00", "", "", ""]
  expect listed(months[2].rent_parts) == "#3 500.00, #4 500.00"
}

// The claim that no money is lost leaves this out. It takes a clock that's been set back.
test "what tomorrow's payment gives a fee is held until that fee is drawn" {
  tomorrows = [paid(1, "01-07", 1_050, for_fees: 50)]
  months = settled("01-06", tomorrows)
  expect months.map(it => total(it.rent_parts) + total(it.fee_parts)) == [1_000, 0, 0, 0]
  expect listed(settled("01-07", tomorrows)[0].fee_parts) == "#1 50.00"
}

// ## Charges

fn charge_on(on: Str, amount: Money) -> BilledCharge {
  BilledCharge { added_on: day("2027-{on}"), amount }
}

// January's rent is paid late, so its fee dates from January 7.
test "a fee goes before the charges of its own day, and those go in the order added" {
  charges = [charge_on("01-07", 30), charge_on("01-07", 30), charge_on("01-06", 20)]
  (for_fees, fee, charges_paid): (Money, Money, List<Money>) =
    each((25, 5, [0, 0, 20]), (75, 50, [5, 0, 20]), (105, 50, [30, 5, 20]))
  receipts = [paid(1, "01-10", 1_000 + for_fees, for_fees: for_fees)]
  found = settle(four_bills(), charges, receipts, day("2027-01-31"))
  expect total(found.months[0].fee_parts) == fee
    and found.charge_parts.map(it => total(it)) == charges_paid
}

test "a charge takes what's sent for it on its day, and nothing from the day before" {
  (on, covered): (Str, Str) = each(("01-14", ""), ("01-15", "#2 80.00"))
  receipts = [paid(1, "01-01", 1_500), paid(2, on, 80, for_fees: 80)]
  found = settle(four_bills(), [charge_on("01-15", 80)], receipts, day("2027-01-31"))
  expect listed(found.charge_parts[0]) == covered
}

// February's fee dates from March 4, and March's from March 2.
test "fees go by their months, unless a charge comes between a later one's and an earlier one's" {
  var bills = four_bills()
  bills[1].deadline = day("2027-03-03")
  bills[2].deadline = day("2027-03-01")
  (charges, fees_paid): (List<BilledCharge>, List<Money>) = each(
    ([], [50, 10]),
    ([charge_on("03-04", 80)], [50, 10]),
    ([charge_on("03-03", 0)], [50, 10]),
    ([charge_on("03-03", 80)], [0, 50]),
  )
  receipts = [paid(1, "01-01", 1_000), paid(2, "03-05", 2_060, for_fees: 60)]
  months = settle(bills, charges, receipts, day("2027-03-10")).months
  expect months[1..3].map(it => total(it.fee_parts)) == fees_paid
}

// ## Generated histories

type History = List<Drawn> where it.size <= 8

// Each month has its own terms, so a fee can be over the rent, and deadlines can be out of order.
data Lease { first_due: FirstDue, months: LeaseMonths, charges: LeaseCharges }
data DrawnCharge { on: DayOfHistory, notes: FeeNotes }  // A cancelled one has no notes.
data DrawnTerms { rent: RentNotes, grace_days: GraceDays, late_fee: FeeNotes }
type FirstDue = Int where -90 <= it <= 37  // September 26 to January 31
type LeaseMonths = List<DrawnTerms> where it.size <= 9
type RentNotes = Int where 0 <= it <= 42  // A month that's credited in full has none.
type LeaseCharges = List<DrawnCharge> where it.size <= 4
type FeeNotes = Int where 0 <= it <= 4

fn Lease.bills(self) -> List<Bill> {
  List.filled_by(@months.size, i => {
    due = nth_day(@first_due).plus_months(i) else panic("that's a day in 2026 or 2027")
    Bill {
      month: due.year_month(),
      due,
      deadline: due.plus_days(@months[i].grace_days) else panic("so is that"),
      rent: Money(50) * @months[i].rent,
      late_fee: Money(50) * @months[i].late_fee,
    }
  })
}

fn Lease.billed_charges(self) -> List<BilledCharge> {
  @charges.map(it => BilledCharge { added_on: nth_day(it.on), amount: Money(50) * it.notes })
}

// Each history is tried on the usual bills and on the lease's, with its charges and without.
data Case { bills: List<Bill>, charges: List<BilledCharge> }

fn Lease.cases(self) -> List<Case> {
  [four_bills(), @bills()].flat_map(bills => [
    Case { bills, charges: [] },
    Case { bills, charges: @billed_charges() },
  ])
}

fn receipts_in(history: [Drawn]) -> List<Receipt> {
  List.filled_by(history.size, i => Receipt {
    number: i + 1,
    arrived_on: nth_day(history[i].on),
    amount: Money(50) * history[i].notes,
    for_fees: Money(50) * history[i].notes_for_fees(),
  })
}

fn Case.on(self, today: Int, history: [Drawn]) -> Settled {
  settle(@bills, @charges, receipts_in(history), nth_day(today))
}

fn at_the_end(history: [Drawn], case: Case) -> List<Month> { case.on(111, history).months }

fn expect_as_filed_by_hand(history: [Drawn], case: Case) {
  (found, desk) = (case.on(111, history), file_by_hand(history, case.bills, case.charges))
  for i, month in found.months {
    expect as_notes(month.rent_parts) == desk.envelopes[i].rent
    expect as_notes(month.fee_parts) == desk.envelopes[i].fee
    expect month.shortfall == Money(50) * desk.envelopes[i].notes_short
  }

  expect found.charge_parts.map(it => as_notes(it)) == desk.slips.map(it => it.notes)
}

test "the ledger agrees with filing each note by hand" (history: History, lease: Lease) {
  for case in lease.cases() { expect_as_filed_by_hand(history, case) }
}

// Few drawn histories have spare money and several fees unpaid, which is when the figure matters.
fn arrears_paid_on(on: DayOfHistory, bills: [Bill]) -> List<Drawn> {
  bills
    .filter(bill => bill.due <= nth_day(on) and bill.rent > 0)
    .map(bill => Drawn { on, notes: notes_in(bill.rent), meant: none })
}

test "it agrees too once all the rent has been paid late, on February 7" (
  history: History,
  lease: Lease,
) {
  later = history.map(it => Drawn { ..it, on: 44 + it.on / 2 })
  for case in lease.cases() {
    expect_as_filed_by_hand(arrears_paid_on(44, case.bills) + later, case)
  }
}

fn totals(months: [Month]) -> List<(Money, Money, Money, Money)> {
  months.map(it => (it.shortfall, it.fee, total(it.rent_parts), total(it.fee_parts)))
}

// The payments fall on just two days, February 10 and March 2, so that they often share one.
test "the order in which payments are entered changes no month's figures" (
  history: History,
  lease: Lease,
) {
  crowded = history.map(it => Drawn { ..it, on: 47 + it.on % 2 * 20 })
  for case in lease.cases() {
    entered = arrears_paid_on(20, case.bills) + crowded
    expected = totals(at_the_end(entered, case))
    for i in 1..entered.size {
      var reordered = copy entered
      reordered.swap(0, i)
      expect totals(at_the_end(reordered, case)) == expected
    }

    expect_as_filed_by_hand(entered, case)
  }
}

test "a month's shortfall and the payments that were in time add up to its rent" (
  history: History,
  lease: Lease,
) {
  for case in lease.cases() {
    for month in at_the_end(history, case).filter(it => it.bill.deadline <= nth_day(110)) {
      in_time = month.rent_parts.filter(part => part.arrived_on <= month.bill.deadline)
      expect total(in_time) + month.shortfall == month.bill.rent
    }
  }
}

test "confirming a new payment never adds a fee" (history: History, extra: Drawn, lease: Lease) {
  for case in lease.cases() {
    before = at_the_end(history, case)
    for i, month in at_the_end(history + [extra], case) {
      expect month.shortfall <= before[i].shortfall
    }
  }
}

fn owed_on(today: Date, case: Case, receipts: [Receipt]) -> (Money, Money) {
  found = settle(case.bills, case.charges, receipts, today)
  due = found.months.filter(it => it.bill.due <= today)
  unpaid_charges = case.charges.sum(it => it.amount) - found.charge_parts.sum(it => total(it))
  (
    due.sum(it => it.bill.rent - total(it.rent_parts)),
    due.sum(it => it.fee - total(it.fee_parts)) + unpaid_charges,
  )
}

// The rent is paid late, up to some day that may be before today or after it.
test "paying just what's owed leaves nothing owed, whatever else arrived that day" (
  history: History,
  lease: Lease,
  paid_through: DayOfHistory,
  todays: History,
) {
  today = nth_day(70)
  earlier = history.filter(it => it.on <= 70) + todays.map(it => Drawn { ..it, on: 70 })
  for case in Lease { ..lease, charges: lease.charges.filter(it => it.on <= 70) }.cases() {
    arrears = arrears_paid_on(paid_through, case.bills).map(it => Drawn { ..it, on: 60 })
    receipts = receipts_in(arrears + earlier)
    (rent, for_fees) = owed_on(today, case, receipts)
    amount = Amount.of(rent + for_fees) else continue
    paying = Receipt { number: receipts.size + 1, arrived_on: today, amount, for_fees }
    expect owed_on(today, case, receipts + [paying]) == (0, 0)
  }
}

test "a waiver, a credit or easier terms never leave any month shorter" (
  history: History,
  lease: Lease,
) {
  for case in lease.cases() {
    entered = arrears_paid_on(20, case.bills) + history
    before = at_the_end(entered, case)
    for at, bill in case.bills {
      longer = bill.deadline.plus_days(10) else panic("that's a day in 2026 or 2027")
      for eased in [
        Bill { ..bill, late_fee: 0 },
        Bill { ..bill, rent: max(0, bill.rent - 25) },
        Bill { ..bill, rent: 0 },
        Bill { ..bill, deadline: longer },
      ] {
        var changed = copy case
        changed.bills[at] = eased
        for i, month in at_the_end(entered, changed) {
          expect month.shortfall <= before[i].shortfall
        }
      }
    }
  }
}

test "the same months are late as if there were no fees or charges, while none is paid" (
  history: History,
  lease: Lease,
) {
  rent_only = history.map(drawn => Drawn { ..drawn, meant: none })
  for case in lease.cases() {
    without_fees = Case { bills: case.bills.map(bill => Bill { ..bill, late_fee: 0 }), charges: [] }
    expect at_the_end(rent_only, case).map(it => it.shortfall)
      == at_the_end(rent_only, without_fees).map(it => it.shortfall)
  }
}

test "cancelling a charge leaves no month shorter, and changes none if it was unpaid" (
  history: History,
  lease: Lease,
) {
  for case in lease.cases() {
    entered = arrears_paid_on(20, case.bills) + history
    before = case.on(111, entered)
    for at in 0..case.charges.size {
      var cancelled = copy case
      cancelled.charges[at].amount = 0
      for i, month in at_the_end(entered, cancelled) {
        expect month.shortfall <= before.months[i].shortfall
        if before.charge_parts[at].is_empty() {
          expect month.shortfall == before.months[i].shortfall
        }
      }
    }
  }
}

test "adding a charge changes no month's shortfall or fee that day" (
  history: History,
  lease: Lease,
  added: DrawnCharge,
) {
  for case in lease.cases() {
    entered = (arrears_paid_on(20, case.bills) + history).map(it => Drawn {
      ..it,
      on: min(it.on, added.on),
    })

    more = Case {
      ..case,
      charges: case.charges + Lease { ..lease, charges: [added] }.billed_charges(),
    }

    expect more.on(added.on, entered).months.map(it => (it.shortfall, it.fee))
      == case.on(added.on, entered).months.map(it => (it.shortfall, it.fee))
  }
}
