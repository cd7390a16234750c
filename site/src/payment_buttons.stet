// What each person can do to a payment.
import calls
import widgets/dialog
import widgets/toasts
import ../../share/money { Money }
import ../../src/decisions
import ../../src/moves
import ../../src/payment { Reason }
import ../../src/reports
import ../../src/statements { PaymentLine }
import ./fee_preview { Preview }
import ./fees_box
import ./lookalike_question { send_asking_if_separate }
import ./move_form { MoveForm, Request }
import ./payment_form { Entered, PaymentForm }
import ./place { Place }
import ./reason_dialog { ReasonDialog, reason_label }
import ./wording { amount_and_day }

type Opened = nothing | correction | move | rejection

// A waiting report needs no `unpaid_fees`, since it either has a figure or can't be given one.
pub view LandlordButtons(payment: PaymentLine, place: Place, unpaid_fees: Money = 0) {
  live decision = calls.deciding_on(payment.version)
  live latest = payment.latest
  live summary = amount_and_day(@latest.transfer, place.currency)
  var opened = Opened.nothing

  fn confirm(entered: Entered) {
    seen = copy @decision.seen
    is_saved = await send_asking_if_separate(is_separate => {
      await Server.decisions.confirm(
        seen,
        entered.transfer,
        note: entered.note,
        is_separate: is_separate,
      )
    })

    if not is_saved { return }

    toasts.show("Payment confirmed", kind: :success)
    @opened = :nothing
  }

  fn move(request: Request) {
    seen = copy @decision.seen
    is_saved = await send_asking_if_separate(is_separate => {
      await Server.moves.move(
        seen,
        request.destination_id,
        request.reason,
        is_separate: is_separate,
      )
    })

    if not is_saved { return }

    toasts.show("Payment moved", kind: :success)
    @opened = :nothing
  }

  fn reject(reason: Reason) {
    await Server.decisions.reject(@decision.seen, reason)
    toasts.show("Marked as not received")
    @opened = :nothing
  }

  if @latest.status is :reported | :rejected {
    <button
      class="primary"
      on.click={await confirm(Entered { transfer: @latest.transfer, note: "" })}
    >
      "Confirm"
    </button>
  }
  if @latest.status is :reported | :confirmed | :rejected {
    <button on.click={@opened = :correction}>"Correct"</button>
  }
  if @latest.status is :confirmed { <button on.click={@opened = :move}>"Move"</button> }
  if @latest.status is :reported | :confirmed {
    <button class="ghost" on.click={@opened = :rejection}>"Not received"</button>
  }

  if @opened is :correction {
    <dialog.Dialog aria-label="Correct a payment" on.close={@opened = :nothing}>
      <hgroup>
        <h2>"Correct payment #{payment.version.number}"</h2><p>"It stands as {@summary}."</p>
      </hgroup>
      <PaymentForm
        place={place}
        start={@latest.transfer}
        fees_box={fees_box.for_correction(payment, unpaid_fees)}
        note_label={reason_label}
        submit_label="Confirm as corrected"
        on.save={await confirm(value)}
        on.cancel={@opened = :nothing}
      />
    </dialog.Dialog>
  }
  if @opened is :move {
    <dialog.Dialog aria-label="Move a payment" on.close={@opened = :nothing}>
      <hgroup>
        <h2>"Move payment #{payment.version.number}"</h2>
        <p>"The {@summary} will count on another statement, and no longer on this one."</p>
      </hgroup>
      <MoveForm
        place={place}
        transfer={@latest.transfer}
        on.save={await move(value)}
        on.cancel={@opened = :nothing}
      />
    </dialog.Dialog>
  }
  if @opened is :rejection {
    <ReasonDialog
      label="Mark as not received"
      question="Didn't payment #{payment.version.number} arrive?"
      detail="The {@summary} won't count. You can confirm it later if it turns up."
      accept="Mark as not received"
      is_destructive
      on.save={await reject(value)}
      on.close={@opened = :nothing}
    >
      <Preview place={place} transfer={none}/>
    </ReasonDialog>
  }
}

pub view WithdrawButton(payment: PaymentLine) {
  live decision = calls.deciding_on(payment.version)

  fn withdraw() {
    question = "Withdraw payment #{payment.version.number}?"
    detail = "Your landlord won't be asked to confirm it. You can report it again."
    if await dialog.confirm(question, detail: detail, accept: "Withdraw it", is_destructive: true) {
      await Server.reports.withdraw(@decision.seen)
    }
  }

  if payment.latest.status is :reported { <button on.click={await withdraw()}>"Withdraw"</button> }
}
