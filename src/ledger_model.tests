// A slow model of the ledger, with which ledger.tests compares the ledger, and routes.tests the
// whole server.
import time { Date }
import ../share/money { Money }
import ./helpers { day }
import ./ledger { Bill, BilledCharge, Part }

// January to April cost 1,000 each. They're due on the 1st, and draw a fee of 50 after the 6th.
pub fn four_bills() -> List<Bill> {
  [1, 2, 3, 4].map(n => Bill {
    month: day("2027-0{n}-01").year_month(),
    due: day("2027-0{n}-01"),
    deadline: day("2027-0{n}-06"),
    rent: 1_000,
    late_fee: 50,
  })
}

// A history is drawn in notes of 50, so that its sums often land exactly on a rent or a fee.
pub type Notes = Int where 1 <= it <= 42
pub type DayOfHistory = Int where 0 <= it <= 110
pub data Drawn { on: DayOfHistory, notes: Notes, meant: Meant? }

// How much of a payment is meant for fees, if it's that large.
pub table Meant | notes: Int {
  one_fee       | 1
  two_fees      | 2
  all_of_it     | 42
}

pub fn Drawn.notes_for_fees(self) -> Int { min(@notes, @meant?.notes else 0) }

pub fn nth_day(n: Int) -> Date {
  day("2026-12-25").plus_days(n) else panic("that's a day in 2026 or 2027")
}

// In the model, each month has an envelope, which holds the payment's number for each note in it.
pub data Envelope { bill: Bill, rent: List<Int> = [], fee: List<Int> = [], notes_short: Int = 0 }

pub fn notes_in(money: Money) -> Int { money.units / 5_000 }

fn Envelope.rent_wanted(self) -> Int { notes_in(@bill.rent) - @rent.size }

fn Envelope.wants_fee(self) -> Bool { @notes_short > 0 and @fee.size < notes_in(@bill.late_fee) }

// A charge has an envelope too.
pub data Slip { charge: BilledCharge, notes: List<Int> = [] }
pub data Desk { envelopes: List<Envelope>, slips: List<Slip>, drawer: List<Int> = [] }

// A slow model, which lives through each day and files one note at a time.
pub fn file_by_hand(history: [Drawn], bills: [Bill], charges: [BilledCharge]) -> Desk {
  var desk = Desk {
    envelopes: bills.map(bill => Envelope { bill }),
    slips: charges.map(charge => Slip { charge }),
  }

  numbered = List.filled_by(history.size, i => (i + 1, history[i]))
  all_rent = numbered.filter(((_, it)) => it.meant is none)
  with_fees = numbered
    .filter(((_, it)) => it.meant is not none)
    .sorted_by(((_, it)) => (it.notes_for_fees(), -it.notes))
  mixed = with_fees.filter(((_, it)) => it.notes_for_fees() < it.notes)
  all_fees = with_fees.filter(((_, it)) => it.notes_for_fees() == it.notes)
  for n in -90..=110 {
    for (number, drawn) in all_rent + mixed + all_fees {
      if drawn.on == n { desk.file(number, drawn) }
    }

    for edit envelope in desk.envelopes {
      if envelope.bill.deadline == nth_day(n) { envelope.notes_short = envelope.rent_wanted() }
    }
  }

  for number in copy desk.drawer { _ = desk.pay_oldest(number, nth_day(111)) }
  desk
}

// A payment's own rent is filed first, and then its notes for fees.
fn Desk.file(edit self, number: Int, drawn: Drawn) {
  var has_own_rent = Set<Int>()
  for in_hand in reverse 1..=drawn.notes {
    is_for_fees = in_hand <= drawn.notes_for_fees()
    open_rent = @envelopes.find_where(it => it.rent_wanted() > 0)
    is_rent_first = open_rent is some(i)
      and (@envelopes[i].bill.due <= nth_day(drawn.on)
        or (has_own_rent.has(i) and in_hand >= @envelopes[i].rent_wanted()))
    if is_for_fees and not is_rent_first and @pay_oldest(number, nth_day(drawn.on)) { continue }

    if open_rent is some(i) {
      @envelopes[i].rent.push(number)
      if not is_for_fees { has_own_rent.add(i) }
    } else {
      @drawer.push(number)
    }
  }
}

// Files a note under the oldest fee or charge that's unpaid on that day, if there is one. It takes
// the charges by their days, and before each, the fees whose grace had ended.
fn Desk.pay_oldest(edit self, number: Int, today: Date) -> Bool {
  standing = List
    .filled_by(@slips.size, i => i)
    .filter(i => @slips[i].charge.amount > 0 and @slips[i].charge.added_on <= today)
    .sorted_by(i => @slips[i].charge.added_on)
  for i in standing {
    charge = copy @slips[i].charge
    if @pay_fee(number, charge.added_on) { return true }
    if @slips[i].notes.size < notes_in(charge.amount) {
      @slips[i].notes.push(number)
      return true
    }
  }

  @pay_fee(number, today)
}

fn Desk.pay_fee(edit self, number: Int, drawn_by: Date) -> Bool {
  i = @envelopes.find_where(it => it.wants_fee() and it.bill.deadline < drawn_by) else return false
  @envelopes[i].fee.push(number)
  true
}

pub fn as_notes(parts: [Part]) -> List<Int> {
  parts.flat_map(part => List.filled(notes_in(part.amount), part.number))
}
