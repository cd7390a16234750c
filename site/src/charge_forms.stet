// The forms in which a landlord adds a charge, or cancels one.
import widgets/toasts
import ../../src/charges
import ./layout { Field }
import ./reason_dialog { ReasonDialog, ReasonField }
import ./wording { forgiven_for_good }

pub view ChargeForm(tenancy_id: Text, on.close) {
  // allow(unchecked-edit): A charge is added, and replaces nothing.
  <form
    on.submit={
      await Server.charges.add(tenancy_id, form)
      toasts.show("Charge added", kind: :success)
      on.close()
    }
  >
    <p>"It's owed from today, and never draws a late fee. You can cancel it, but not edit it."</p>
    <Field label="Amount" name="amount" inputmode="decimal" required autofocus/>
    <ReasonField/>
    <footer>
      <button type="button" on.click={on.close()}>"Cancel"</button>
      <button class="primary">"Add charge"</button>
    </footer>
  </form>
}

pub view CancelButton(tenancy_id: Text, number: Int) {
  var is_open = false
  live title = "Cancel charge #{number}"

  <button class="link end actions" aria-label={@title} on.click={@is_open = true}>
    "Cancel the charge"
  </button>
  if @is_open {
    <ReasonDialog
      label="Cancel a charge"
      question="{@title}?"
      detail={forgiven_for_good}
      accept="Cancel it"
      decline="Keep it"
      on.save={
        await Server.charges.cancel(tenancy_id, number, value)
        toasts.show("Charge cancelled", kind: :success)
      }
      on.close={@is_open = false}
    />
  }
}
