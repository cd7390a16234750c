// The sum behind a late month, and what became of its fee.
import locale
import time
import ../../share/money { Money }
import ../../src/reckoning { MonthLine }
import ../../src/statements { Statement }
import ./waive_button { WaiveButton }
import ./wording { by_payment, cash, short_date }

pub view Shortfall(line: MonthLine, statement: Statement) {
  live currency = statement.currency
  live in_time = line.bill.rent - line.shortfall
  live arrived: Text = if @in_time > 0 { cash(@in_time, @currency) } else { "none" }

  <div class="shortfall">
    <p class="verdict">
      <span>"{cash(line.shortfall, @currency)} short on {short_date(line.bill.deadline)}"</span>
      <span>
        if line.fee > 0 {
          "Late fee {cash(line.fee, @currency)}"
        } else if line.waived_because is none {
          "No fee"
        } else {
          "Fee waived"
        }
      </span>
    </p>
    <p>
      "By the end of that day, {@arrived} of this month's {cash(line.bill.rent, @currency)} had arrived."
      diverted = spent_on_older_rent(line, statement.months)
      if diverted > 0 { " Older rent had taken {cash(diverted, @currency)} first." }
    </p>
    for part in by_payment(line.fee_parts) key part.number {
      <p>
        "Payment #{part.number} paid {cash(part.amount, @currency)} of the fee on {locale.date(part.arrived_on)}."
      </p>
    }
    if line.waived_because is some(reason) { <p>"The landlord waived the fee: “{reason}”"</p> }
    if line.was_added_when_due {
      <p>"This month was added to the tenancy when it was already due, so it draws no late fee."</p>
    }
    if line.is_cleared_by_reports {
      <p class="hopeful">
        "This fee will go if the payments that are waiting are confirmed as reported."
      </p>
    }
    if line.fee > 0 {
      <div class="row">
        if line.fee_unpaid > 0 {
          <span class="status danger">
            "{cash(line.fee_unpaid, @currency)} of the fee is unpaid"
          </span>
        } else {
          <span class="status success">"Fee paid"</span>
        }
        if statement.is_landlord {
          <WaiveButton tenancy_id={statement.id} month={line.month}/>
        }
      </div>
    }
  </div>
}

// Returns the money that a tenant would take to be this month's, but which paid off arrears. That's
// what arrived in the week before it was due, or during its days of grace.
fn spent_on_older_rent(line: MonthLine, months: [MonthLine]) -> Money {
  months
    .filter(it => it.month < line.month)
    .flat_map(it => it.rent_parts)
    .filter(part => time.days_between(part.arrived_on, line.bill.due) <= 7)
    .filter(part => part.arrived_on <= line.bill.deadline)
    .sum(part => part.amount)
}
