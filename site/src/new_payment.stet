// The button with which a tenant reports a payment, or a landlord records one.
import icons { Icon }
import widgets/dialog
import widgets/toasts
import ../../share/money { Amount }
import ../../src/decisions
import ../../src/payment { Transfer }
import ../../src/reports
import ../../src/statements { Statement }
import ./fees_box
import ./lookalike_question { send_asking_if_separate }
import ./payment_form { Entered, PaymentForm }
import ./place { Place }

pub view NewPayment(statement: Statement) {
  var is_open = false
  live title = if statement.is_landlord { "Record a payment" } else { "Report a payment" }

  fn save(entered: Entered) {
    (id, is_landlord) = (copy statement.id, statement.is_landlord)
    is_saved = await send_asking_if_separate(is_separate => if is_landlord {
      await Server.decisions.record(
        id,
        entered.transfer,
        note: entered.note,
        is_separate: is_separate,
      )
    } else {
      await Server.reports.report(
        id,
        entered.transfer,
        note: entered.note,
        is_separate: is_separate,
      )
    })

    if not is_saved { return }

    toasts.show(
      if is_landlord { "Payment recorded" } else { "Sent to your landlord to confirm" },
      kind: :success,
    )
    @is_open = false
  }

  <button class="primary" on.click={@is_open = true}><Icon name={icons.plus}/>{@title}</button>
  if @is_open {
    <dialog.Dialog aria-label={@title} on.close={@is_open = false}>
      <hgroup>
        <h2>{@title}</h2>
        <p>
          if statement.is_landlord {
            "It counts at once, from the day the money arrived."
          } else {
            "Once your landlord confirms it, it counts from the day the money arrived."
          }
        </p>
      </hgroup>
      <PaymentForm
        place={Place {
          tenancy_id: statement.id,
          number: none,
          today: statement.today,
          currency: statement.currency,
        }}
        start={suggestion(statement)}
        fees_box={fees_box.for_new_payment(statement)}
        note_label="Reference or note (optional)"
        submit_label={if statement.is_landlord { "Record payment" } else { "Send report" }}
        on.save={await save(value)}
        on.cancel={@is_open = false}
      />
    </dialog.Dialog>
  }
}

// The likeliest payment is what's left of the oldest rent.
fn suggestion(statement: Statement) -> Transfer? {
  oldest = try statement.months.first_where(it => it.rent_unpaid > 0)
  Transfer { amount: try Amount.of(oldest.rent_unpaid), arrived_on: statement.today }
}
