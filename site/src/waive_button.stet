// The button with which a landlord forgives a fee.
import time { YearMonth }
import widgets/toasts
import ../../src/waivers
import ./reason_dialog { ReasonDialog }
import ./wording { forgiven_for_good, month_title }

pub view WaiveButton(tenancy_id: Text, month: YearMonth) {
  var is_open = false
  live title = "Waive the fee for {month_title(month)}"

  <button class="link end actions" aria-label={@title} on.click={@is_open = true}>
    "Waive the fee"
  </button>
  if @is_open {
    <ReasonDialog
      label="Waive a fee"
      question="{@title}?"
      detail={forgiven_for_good}
      accept="Waive it"
      on.save={
        await Server.waivers.waive(tenancy_id, month, value)
        toasts.show("Fee waived", kind: :success)
      }
      on.close={@is_open = false}
    />
  }
}
