// Works out how a tenancy stands on a given day.
part reckoning_spec
part lemmas/credits_and_charges/on_statement
part lemmas/new_payment/on_statement
part lemmas/paying_what_is_owed/on_statement
part lemmas/statement/balance
part lemmas/statement/lines

import time { Date, YearMonth }
import ../share/money { Money }
import ./ledger { Bill, BilledCharge, Month, Part, Receipt, Settled, total, worth, worth_from }
import ./payment { Status, Transfer }
import ./rent_book { RentBook }
import ./tenancy { Cancellation, Charge, Credit, Tenancy }

pub type Standing = upcoming | in_grace | overdue | paid_late | on_time

pub data MonthLine {
  key month: YearMonth,
  bill: Bill,
  standing: Standing,
  rent_parts: List<Part>,
  rent_unpaid: Money,
  shortfall: Money,
  fee: Money,
  fee_parts: List<Part>,
  fee_unpaid: Money,
  waived_because: Text?,
  was_added_when_due: Bool,
  is_cleared_by_reports: Bool,  // The fee would go if the waiting reports were confirmed.
}

// Charges are numbered from 1, in the order that they were added.
pub data ChargeLine { key number: Int, charge: Charge, parts: List<Part>, unpaid: Money }

pub data Lines { months: List<MonthLine>, charges: List<ChargeLine> }

// `ahead` is money that's held for rent which isn't due yet.
pub data Balance {
  owed: Money,
  rent: Money,
  overdue_rent: Money,
  fees: Money,
  charges: Money,
  ahead: Money,
}

// All that a tenancy asks for, as the ledger takes it on one day.
pub data Billing { bills: List<Bill>, charges: List<BilledCharge>, today: Date }

pub fn Billing.new(tenancy: Tenancy, today: Date) -> Billing {
  Billing { bills: tenancy.bills(today), charges: tenancy.billed_charges(), today }
}

pub fn Billing.settle(self, paid: [Receipt]) -> Settled {
  ledger.settle(@bills, @charges, paid, @today)
}

// Returns every charge, and the months as far as the first that isn't due yet and has rent to pay.
pub fn reckon(book: RentBook, today: Date) -> Lines {
  claim are_months_of(book, result.months, today)
  claim list_charges(result.charges, book.tenancy.charges)
  claim are_charges_covered(book, result.charges, today)
  claim reach_next_rent(book, result.months, today)
  claim is_oldest_paid_first(result.months)
  claim account_for(book, result, today)

  (billing, confirmed) = (Billing(book.tenancy, today), receipts(book, [:confirmed]))
  actual = billing.settle(confirmed)
  hoped = billing.settle(receipts(book, [:confirmed, :reported]))
  prove every month in actual.months { is_consistent(month, today) }
  prove are_paid_oldest_first(actual.months)
  months = lines_to_next_rent(book, actual.months, hoped.months, today)
  charges = charge_lines(book.tenancy, actual.charge_parts)
  proof lines_show_all_the_money(months, actual.months, today)
  proof charge_lines_add_up(charges, book.tenancy, actual.charge_parts)
  proof unpaid_months_have_room(actual.months, billing.bills)
  prove if is_all_in(book, today) { ledger.have_arrived(confirmed, today) }
  Lines { months, charges }
}

fn charge_lines(tenancy: Tenancy, paid: [List<Part>]) -> List<ChargeLine> {
  proved require paid.size == tenancy.charges.size
  proved require every i, parts in paid { worth(parts) <= tenancy.charges[i].billed() }
  claim list_charges(result, tenancy.charges) and show_parts(result, paid)

  billed = tenancy.billed_charges()
  List.filled_by(paid.size, i => ChargeLine {
    number: i + 1,
    charge: tenancy.charges[i],
    parts: paid[i],
    unpaid: billed[i].amount - total(paid[i]),
  })
}

// No later month is due or has been paid toward, so the first that's upcoming is the last to show.
fn lines_to_next_rent(
  book: RentBook,
  actual: [Month],
  hoped: [Month],
  today: Date,
) -> List<MonthLine> {
  proved require every month in actual { is_consistent(month, today) }
  proved require are_paid_oldest_first(actual)
  claim shows_all(result, actual, today)
  claim every shown in result { adds_up(shown, today) }
  claim result.size == actual.size or result.last()?.standing == :upcoming

  var lines = List<MonthLine>()
  for i, month in actual {
    lines.push(line(book, month, hoped[i].fee, today))
    if lines[i].standing is :upcoming { break }
  }

  lines
}

fn line(book: RentBook, month: Month, hoped_fee: Money, today: Date) -> MonthLine {
  proved require is_consistent(month, today)
  claim shows(result, month) and adds_up(result, today)

  Month { bill, shortfall, fee, rent_parts, fee_parts } = month
  rent_unpaid = bill.rent - total(rent_parts)
  MonthLine {
    month: bill.month,
    bill,
    standing: standing(rent_unpaid == 0, was_short: shortfall > 0, is_due: bill.due <= today),
    rent_parts,
    rent_unpaid,
    shortfall,
    fee,
    fee_parts,
    fee_unpaid: fee - total(fee_parts),
    waived_because: book.tenancy.waivers.first_where(it => it.month == bill.month)?.reason,
    was_added_when_due: book.tenancy.added_when_due.has(bill.month),
    is_cleared_by_reports: fee > hoped_fee,
  }
}

table standing(is_paid: Bool, was_short: Bool, is_due: Bool) -> Standing {
  true  | false | _     => :on_time
  true  | true  | _     => :paid_late
  false | true  | _     => :overdue
  false | false | true  => :in_grace
  false | false | false => :upcoming
}

pub fn balance(book: RentBook, lines: Lines, today: Date) -> Balance {
  proved require every shown in lines.months { adds_up(shown, today) }
  proved require list_charges(lines.charges, book.tenancy.charges)
  proved require account_for(book, lines, today) and is_oldest_paid_first(lines.months)
  claim result.sums_up(book, lines, today)

  due = lines.months.filter(it => it.bill.due <= today)
  (rent, fees) = (due.sum(it => it.rent_unpaid), due.sum(it => it.fee_unpaid))
  charges = lines.charges.sum(it => it.unpaid)
  spent = due.sum(it => total(it.rent_parts) + total(it.fee_parts))
  spent_on_charges = lines.charges.sum(it => total(it.parts))
  prove spent == due.sum(paid_toward)
  prove spent_on_charges == lines.charges.sum(it => worth(it.parts))
  proof charges_are_paid_or_unpaid(lines.charges, book.tenancy.charges)
  proof only_due_months_are_owed(lines.months, today)
  proof the_rest_is_paid_ahead(lines.months, today)
  Balance {
    owed: rent + fees + charges,
    rent,
    overdue_rent: due.filter(it => it.standing is :overdue).sum(it => it.rent_unpaid),
    fees,
    charges,
    ahead: receipts(book, [:confirmed]).sum(it => it.amount) - spent - spent_on_charges,
  }
}

pub fn receipts(book: RentBook, statuses: [Status]) -> List<Receipt> {
  // A payment counts once, as it was last corrected, and only while it has one of these statuses.
  claim result.all_distinct(it => it.number)
  claim every receipt in result { is_receipt(book, statuses, receipt) }
  claim every number: Int {
    ledger.sent_from(result, number) == (counted_as(book, statuses, number)?.amount else 0)
  }

  claim every number: Int {
    counted_as(book, statuses, number) is none or result.any(it => it.number == number)
  }

  claim ledger.sent(result) == total_counted(book, statuses)

  var found = List<Receipt>()
  for number, payment in book.payments {
    invariant found.all_distinct(it => it.number)
    invariant every receipt in found {
      is_receipt(book, statuses, receipt) and not _rest.has(receipt.number)
    }

    invariant every other: Int {
      ledger.sent_from(found, other)
        == if _rest.has(other) { 0 } else { counted_as(book, statuses, other)?.amount else 0 }
    }

    if statuses.has(payment.latest.status) { found.push(payment.latest.transfer.receipt(number)) }
  }

  found
}
