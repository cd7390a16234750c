// The question "Is this a separate payment?", which src/lookalikes.stet says when to ask.
import calls { CallError }
import widgets/dialog

// Sends a payment. If the server finds a lookalike, this asks whether to send it as a separate one.
// Returns whether it was saved.
pub fn send_asking_if_separate(send: fn(Bool) fails CallError) -> Bool {
  await send(false) catch error {
    if error.code != "lookalike" { fail error }
    is_separate = await dialog.confirm(
      "Is this a separate payment?",
      detail: error.message,
      accept: "Yes, it's separate",
      decline: "Go back",
    )
    if not is_separate { return false }
    await send(true)
  }

  true
}
