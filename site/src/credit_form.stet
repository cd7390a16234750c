// The form in which a landlord gives a credit.
import calls
import time { YearMonth }
import widgets/toasts
import ../../share/money { Amount, Money }
import ../../src/credits
import ../../src/statements { Statement }
import ./fee_preview { FeeChanges }
import ./layout { Field }
import ./reason_dialog { ReasonField }
import ./tenancy_forms { MonthOptions }
import ./wording { cash }

pub view CreditForm(statement: Statement, on.close) {
  live months = statement.billed
  var month = @months.last_where(it => it <= statement.today.year_month()) else @months.first()
  var amount: Money? = none

  // allow(unchecked-edit): A credit is added, and replaces nothing.
  <form
    on.submit={
      await Server.credits.give(statement.id, form)
      toasts.show("Credit given", kind: :success)
      on.close()
    }
  >
    <p>
      "The month's rent will count as having always been that much lower. A credit can't be taken back, so recover a mistaken one by a charge."
    </p>
    <div class="pair">
      <div>
        <label>
          "Month" <select name="month" value={edit @month}><MonthOptions months={@months}/></select>
        </label>
      </div>
      <Field
        label="Amount"
        name="amount"
        inputmode="decimal"
        required
        value={edit @amount}
        autofocus
      />
    </div>
    <ReasonField/>
    if @month is some(month) and Amount.of(@amount else 0) is some(amount) {
      <Preview statement={statement} month={month} amount={amount}/>
    }
    <footer>
      <button type="button" on.click={on.close()}>"Cancel"</button>
      <button class="primary">"Give credit"</button>
    </footer>
  </form>
}

view Preview(statement: Statement, month: YearMonth, amount: Amount) {
  live latest = Server.credits.preview(statement.id, month, amount)
  live outlook = calls.keep_previous(@latest)

  <div class="preview" role="status" aria-busy={@outlook.is_stale}>
    match @outlook.value {
      some(:accepted(changes)) => <FeeChanges changes={changes} currency={statement.currency}/>
      some(:too_much(left)) => <span class="danger">
        "That month has only {cash(left, statement.currency)} of rent left to credit."
      </span>
      none => {}
    }
  </div>
}
