// Every one-off charge, with the payments that covered it.
import icons { Icon }
import locale
import ../../share/money { Currency }
import ../../src/reckoning { ChargeLine }
import ../../src/statements { Statement }
import ./charge_forms { CancelButton }
import ./wording { by_payment, cash }

pub view ChargeList(statement: Statement) {
  <h2>"Charges"</h2>
  <ol class="months">
    for line in statement.charges.reversed() {
      <li class="month" data-charge="{line.number}">
        <div class="heading">
          <h3>"Charge #{line.number}"</h3>
          if line.charge.cancellation is not none {
            <span class="badge">"Cancelled"</span>
          } else if line.unpaid > 0 {
            <span class="badge warning">"Owed"</span>
          } else {
            <span class="badge success">"Paid"</span>
          }
          <small class="muted">"Added {locale.date(line.charge.added_on)}"</small>
        </div>
        <div class="account">
          <ChargeEntries line={line} currency={statement.currency}/>
          if statement.is_landlord and line.charge.cancellation is none {
            <div class="row"><CancelButton tenancy_id={statement.id} number={line.number}/></div>
          }
        </div>
      </li>
    }
  </ol>
}

view ChargeEntries(line: ChargeLine, currency: Currency) {
  live amount = cash(line.charge.amount, currency)

  <div class="entry rent">
    <div>{line.charge.reason}</div>
    <span>
      if line.charge.cancellation is none { {@amount} } else { <del>{@amount}</del> }
    </span>
  </div>
  for part in by_payment(line.parts) key part.number {
    <p class="entry">
      <Icon name={icons.circle_check} class="success"/>
      <span>"Payment #{part.number}, arrived {locale.date(part.arrived_on)}"</span>
      <span>{cash(part.amount, currency)}</span>
    </p>
  }
  if line.unpaid > 0 {
    <p class="entry">
      <Icon name={icons.circle_dashed}/>
      <span>"Still to pay"</span>
      <span>{cash(line.unpaid, currency)}</span>
    </p>
  }
  if line.charge.cancellation is some(cancellation) {
    <p class="as-typed">"Cancelled {locale.date(cancellation.day)}: “{cancellation.reason}”"</p>
  }
}
