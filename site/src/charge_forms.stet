// The forms in which a landlord adds a charge, or cancels one.
import widgets/dialog
import widgets/toasts
import ../../src/charges
import ./layout { Field }

pub view ChargeForm(tenancy_id: Text, on.close) {
  // allow(unchecked-edit): A charge is added, and replaces nothing.
  <form
    on.submit={
      await Server.charges.add(tenancy_id, form)
      toasts.show("Charge added", kind: :success)
      on.close()
    }
  >
    <p>"It's owed from today, and never draws a late fee. You can cancel it, but not edit it."</p>
    <Field label="Amount" name="amount" inputmode="decimal" required autofocus/>
    <Field label="Reason, which the tenant will see" name="reason" required autocomplete="off"/>
    <footer>
      <button type="button" on.click={on.close()}>"Cancel"</button>
      <button class="primary">"Add charge"</button>
    </footer>
  </form>
}

pub view CancelButton(tenancy_id: Text, number: Int) {
  var is_open = false
  live title = "Cancel charge #{number}"

  <button class="link end actions" aria-label={@title} on.click={@is_open = true}>
    "Cancel the charge"
  </button>
  if @is_open {
    <dialog.Dialog aria-label="Cancel a charge" on.close={@is_open = false}>
      <hgroup>
        <h2>"{@title}?"</h2>
        <p>
          "This can't be undone. Anything that was paid for it goes to other fees and charges, or to rent."
        </p>
      </hgroup>
      // allow(unchecked-edit): The reason starts blank, and replaces nothing.
      <form
        on.submit={
          await Server.charges.cancel(tenancy_id, number, form)
          toasts.show("Charge cancelled", kind: :success)
        }
      >
        <Field
          label="Reason, which the tenant will see"
          name="reason"
          required
          autocomplete="off"
          autofocus
        />
        <footer>
          <button type="button" on.click={@is_open = false}>"Keep it"</button>
          <button class="primary">"Cancel it"</button>
        </footer>
      </form>
    </dialog.Dialog>
  }
}
