// The button with which a landlord forgives a fee.
import time { YearMonth }
import widgets/dialog
import widgets/toasts
import ../../src/waivers
import ./layout { Field }
import ./wording { month_title }

pub view WaiveButton(tenancy_id: Text, month: YearMonth) {
  var is_open = false
  live title = "Waive the fee for {month_title(month)}"

  <button class="link end actions" aria-label={@title} on.click={@is_open = true}>
    "Waive the fee"
  </button>
  if @is_open {
    <dialog.Dialog aria-label="Waive a fee" on.close={@is_open = false}>
      <hgroup>
        <h2>"{@title}?"</h2>
        <p>
          "This can't be undone. Anything that was paid for it goes to other fees and charges, or to rent."
        </p>
      </hgroup>
      // allow(unchecked-edit): The reason starts blank, and replaces nothing.
      <form
        on.submit={
          await Server.waivers.waive(tenancy_id, month, form)
          toasts.show("Fee waived", kind: :success)
        }
      >
        <Field
          label="Reason, which the tenant will see"
          name="reason"
          required
          autocomplete="off"
          autofocus
        />
        <footer>
          <button type="button" on.click={@is_open = false}>"Cancel"</button>
          <button class="primary">"Waive it"</button>
        </footer>
      </form>
    </dialog.Dialog>
  }
}
