// All that has been said about a payment, and by whom.
import locale
import time
import widgets/dialog
import ../../share/money { Currency }
import ../../src/statements { HistoryLine, PaymentLine, Statement }
import ./payment_buttons { LandlordButtons, WithdrawButton }
import ./place { Place }
import ./wording { amount_and_day, cash, whereabouts }

pub view PaymentHistory(payment: PaymentLine, statement: Statement, on.close) {
  live number = payment.version.number
  live history = payment.earlier + [payment.latest]

  <dialog.Dialog aria-label="Payment #{@number}" on.close={on.close()}>
    <h2>"Payment #{@number}"</h2>
    <ol class="list history">
      for i, entry in @history key i {
        <li>
          <div>
            <p>{describe(entry, @history[..i].last(), statement.currency)}</p>
            <small>
              "{entry.author}, {locale.date(entry.day)}"
              if not entry.note.is_blank() { " · “{entry.note}”" }
            </small>
          </div>
        </li>
      }
    </ol>
    <div class="row">
      if statement.is_landlord {
        <LandlordButtons
          payment={payment}
          place={Place {
            tenancy_id: statement.id,
            number: @number,
            today: statement.today,
            currency: statement.currency,
          }}
          unpaid_fees={statement.balance.fees + statement.balance.charges}
        />
      } else {
        <WithdrawButton payment={payment}/>
      }
      <button class="end" autofocus on.click={on.close()}>"Close"</button>
    </div>
  </dialog.Dialog>
}

// Tells a tenant of each payment that was corrected, rejected or moved away in the last month.
pub view RecentChanges(statement: Statement) {
  for payment in statement.payments key payment.version.number {
    (change, previous) = standing_change(payment) else continue
    if time.days_between(change.day, statement.today) <= 30 {
      <p class="alert warning">
        "Payment #{payment.version.number}: {describe(change, previous, statement.currency)}. “{change.note}”"
      </p>
    }
  }
}

// Returns the move away or the rejection that stands, or else the last correction, with the entry
// before it.
fn standing_change(payment: PaymentLine) -> (HistoryLine, HistoryLine)? {
  history = payment.earlier + [payment.latest]
  at = try payment.earlier.find_last_where(
    it => payment.latest.status is :rejected | :moved or it.transfer != payment.latest.transfer
  )
  (history[at + 1], history[at])
}

fn describe(entry: HistoryLine, previous: HistoryLine?, currency: Currency) -> Text {
  fees = entry.transfer.for_fees.map(it => ", including {cash(it, currency)} for fees and charges")
    else ""
  money = "{amount_and_day(entry.transfer, currency)}{fees}"
  if entry.move.map(whereabouts) is some(other) {
    return if entry.status is :moved {
      "Moved to {other}"
    } else {
      "Moved from {other}, as {money}"
    }
  }

  match (entry.status, previous) {
    (:reported, _) => "Reported as {money}"
    (:withdrawn, _) => "Withdrawn"
    (:rejected, _) => "Marked as not received"
    (:moved, _) => "Moved"
    (:confirmed, none) => "Recorded as {money}"
    (:confirmed, some(was)) if was.transfer != entry.transfer => "Corrected to {money}"
    (:confirmed, _) => "Confirmed"
  }
}
