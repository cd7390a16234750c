// When the payment form has a box for fees and charges, and when that box ticks itself.
import ../../share/money { Money }
import ../../src/payment { Transfer }
import ../../src/statements { PaymentLine, Statement }

// `unpaid` is the fees and charges that are owed, and `ticks_at` the amount that ticks the box.
pub type FeesBox { pub readonly unpaid: Money, ticks_at: Money? = none }

// Someone who pays just what they owe means to pay their fees too. But if that's also what's left
// of the next rent, it could as well be meant for that, so then no amount ticks the box.
pub fn for_new_payment(statement: Statement) -> FeesBox? {
  (owed, unpaid) = (statement.balance.owed, statement.balance.fees + statement.balance.charges)
  if unpaid <= 0 { return none }

  next_rent = statement.months.first_where(it => it.standing is :upcoming)?.rent_unpaid
  if next_rent == owed { FeesBox { unpaid } } else { FeesBox { unpaid, ticks_at: owed } }
}

// No amount ticks the box in a correction, and a payment that was reported as rent has none.
pub fn for_correction(payment: PaymentLine, unpaid: Money) -> FeesBox? {
  if payment.may_include_fees { FeesBox { unpaid } } else { none }
}

// This stands until someone ticks the box or clears it. `start` is what the form opened with.
pub fn FeesBox.ticks_itself(self, start: Transfer?, amount: Money?) -> Bool {
  start?.for_fees is not none or (amount is not none and amount == @ticks_at)
}
