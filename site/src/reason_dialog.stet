// How a landlord is asked for a reason, which the tenant will see.
import widgets/dialog
import ../../src/payment { Reason }
import ./layout { Field }

pub const reason_label = "Reason, which the tenant will see"

pub view ReasonField(autofocus: Bool = false) {
  <Field label={reason_label} name="reason" required autocomplete="off" autofocus={autofocus}/>
}

// For a decision that needs nothing but a reason. Any children go between that and the buttons.
pub view ReasonDialog(
  label: Str,
  question: Str,
  detail: Str,
  accept: Str,
  decline: Str = "Cancel",
  is_destructive: Bool = false,
  children: view() = view() {},
  on.save: Reason,
  on.close,
) {
  fn save(reason: Reason) { await on.save(reason) }

  <dialog.Dialog aria-label={label} on.close={on.close()}>
    <hgroup><h2>{question}</h2><p>{detail}</p></hgroup>
    // allow(unchecked-edit): The reason starts blank, and replaces nothing.
    <form on.submit={await save(form)}>
      <ReasonField autofocus/>
      children()
      <footer>
        <button type="button" on.click={on.close()}>{decline}</button>
        <button class={if is_destructive { "danger" } else { "primary" }}>
          {accept}
        </button>
      </footer>
    </form>
  </dialog.Dialog>
}
