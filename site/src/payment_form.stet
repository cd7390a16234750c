// The form in which a payment is reported, recorded or corrected.
import time { Date }
import ../../share/money { Amount, Money }
import ../../src/payment { ForFees, Note, Transfer }
import ./fee_preview { Preview }
import ./fees_box { FeesBox }
import ./layout { Field }
import ./place { Place }

pub data Entered { transfer: Transfer, note: Note }

// Here, as in a payment, fees include one-off charges.
pub view PaymentForm(
  place: Place,
  start: Transfer?,
  fees_box: FeesBox?,
  note_label: Str,
  submit_label: Str,
  on.save: Entered,
  on.cancel,
) {
  var amount: Money? = start?.amount
  var arrived_on: Date? = start?.arrived_on else place.today
  var ticked: Bool? = none
  var for_fees: Money? = none
  var has_typed_fees = false

  live unpaid_fees: Money = fees_box?.unpaid else 0
  live includes_fees = fees_box is some(box) and (@ticked else box.ticks_itself(start, @amount))
  live typed = transfer_of(@amount, @arrived_on, @includes_fees, @for_fees)

  task suggest_fees {
    run while not @has_typed_fees
    restart on @amount, @unpaid_fees

    likely: Money = start?.for_fees else @unpaid_fees
    @for_fees = min(likely, @amount else likely)
  }

  fn save(transfer: Transfer, note: Note) { await on.save(Entered { transfer, note }) }

  // allow(unchecked-edit): A correction is sent with the revision of the payment that was seen.
  <form on.submit={await save(form)}>
    <div class="pair">
      <Field
        label="Amount"
        name="amount"
        inputmode="decimal"
        required
        value={edit @amount}
        autofocus
      />
      <Field
        label="Day the money arrived"
        name="arrived_on"
        type="date"
        required
        max="{place.today}"
        value={edit @arrived_on}
      />
    </div>
    if fees_box is not none {
      <div>
        <label>
          <input
            type="checkbox"
            name="includes_fees"
            checked={@includes_fees}
            on.change={@ticked = checked}
          />
          "This includes money for fees and charges"
        </label>
        <small class="hint">
          "Rent that's due comes first. So does a later month, if the payment's rent pays part of it and the amount for fees and charges can finish it. Without this, anything extra waits for the next rent."
        </small>
      </div>
      if @includes_fees {
        <Field
          label="Amount for fees and charges"
          hint="No more than this goes to fees and charges, and the rest is rent."
          name="for_fees"
          inputmode="decimal"
          required
          value={edit @for_fees}
          on.input={@has_typed_fees = true}
        />
      }
    }
    <Field label={note_label} name="note" autocomplete="off"/>
    if @typed is some(transfer) and transfer.arrived_on <= place.today {
      <Preview place={place} transfer={transfer}/>
    }
    <footer>
      <button type="button" on.click={on.cancel()}>"Cancel"</button>
      <button class="primary">{submit_label}</button>
    </footer>
  </form>
}

fn transfer_of(
  amount: Money?,
  arrived_on: Date?,
  includes_fees: Bool,
  for_fees: Money?,
) -> Transfer? {
  as_rent = Transfer { amount: try Amount.of(try amount), arrived_on: try arrived_on }
  if not includes_fees { return as_rent }

  said = try ForFees.of(try for_fees)
  if said > as_rent.amount { return none }
  Transfer { ..as_rent, for_fees: said }
}
