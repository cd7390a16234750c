// Every month, with the payments that covered it and the reason for any fee.
import icons { Icon }
import locale
import time
import ../../src/ledger { Part }
import ../../src/reckoning { MonthLine }
import ../../src/statements { Statement }
import ./credit_list { CreditedRent }
import ./shortfall { Shortfall }
import ./wording { cash, month_title, short_date, standing_label, standing_tone }

pub view MonthList(statement: Statement) {
  <ol class="months">
    for line in statement.months.reversed() { <MonthCard line={line} statement={statement}/> }
  </ol>
}

view MonthCard(line: MonthLine, statement: Statement) {
  live currency = statement.currency

  <li class="month" data-month="{line.month}" class.upcoming={line.standing is :upcoming}>
    <div class="heading">
      <h2>{month_title(line.month)}</h2>
      <span class="badge {standing_tone(line.standing)}">{standing_label(line.standing)}</span>
      <small class="muted">
        "Due {short_date(line.bill.due)}"
        if line.bill.deadline > line.bill.due { ", grace until {short_date(line.bill.deadline)}" }
      </small>
    </div>
    <div class="account">
      if statement.credited.first_where(it => it.month == line.month) is some(credited) {
        <CreditedRent credited={credited} currency={@currency}/>
      } else {
        <p class="entry rent"><span>"Rent"</span><span>{cash(line.bill.rent, @currency)}</span></p>
      }
      if line.bill.rent > 0 { <CoverBar line={line}/> }
      for part in line.rent_parts key part.number {
        <PartEntry part={part} line={line} statement={statement}/>
      }
      if line.rent_unpaid > 0 {
        <p class="entry" class.danger={line.standing is :overdue}>
          <Icon name={icons.circle_dashed}/>
          <span>"Still to pay"</span>
          <span>{cash(line.rent_unpaid, @currency)}</span>
        </p>
      }
      if line.shortfall > 0 { <Shortfall line={line} statement={statement}/> }
    </div>
  </li>
}

// The rent as a bar, which is green for what arrived in time and amber for what came later.
view CoverBar(line: MonthLine) {
  <div class="bar" class.overdue={line.standing is :overdue} aria-hidden="true">
    for part in line.rent_parts key part.number {
      <span
        class.late={part.arrived_on > line.bill.deadline}
        style.width="{(100.0 * F64(part.amount) / F64(line.bill.rent)).round()}%"
      ></span>
    }
  </div>
}

view PartEntry(part: Part, line: MonthLine, statement: Statement) {
  live days_late = time.days_between(line.bill.deadline, part.arrived_on)
  live whole = statement.payments.first_where(it => it.version.number == part.number)?.latest

  <div class="entry">
    if @days_late > 0 {
      <Icon name={icons.clock} class="warning"/>
    } else {
      <Icon name={icons.circle_check} class="success"/>
    }
    <div>
      <span class="payment">"Payment #{part.number}, arrived {locale.date(part.arrived_on)}"</span>
      <span class="details">
        if @whole is some(whole) and whole.transfer.amount != part.amount {
          <small>"Part of {cash(whole.transfer.amount, statement.currency)}"</small>
        }
        if @days_late > 0 {
          <small>"{@days_late.with_noun("day", "days")} too late"</small>
        } else if @whole is some(whole) and whole.day > line.bill.deadline {
          <small>"Confirmed {short_date(whole.day)}, but in time"</small>
        }
      </span>
    </div>
    <span>{cash(part.amount, statement.currency)}</span>
  </div>
}
