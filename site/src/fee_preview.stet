// What a change would do to the late fees, as a form or a waiting report says it.
import calls
import ../../share/money { Currency }
import ../../src/payment { Transfer }
import ../../src/previews { FeeChange }
import ../../src/statements
import ./place { Place }
import ./wording { cash, month_title }

// Says what the payment would do to the fees if it counted as `transfer`, or not at all.
pub view Preview(place: Place, transfer: Transfer?) {
  live latest = Server.statements.preview(place.tenancy_id, place.number, transfer)
  live changes = calls.keep_previous(@latest)

  <div class="preview" role="status" aria-busy={@changes.is_stale}>
    if @changes.value is some(known) { <FeeChanges changes={known} currency={place.currency}/> }
  </div>
}

pub view FeeChanges(changes: [FeeChange], currency: Currency) {
  <ul class="fee-changes">
    if changes.is_empty() { <li class="muted">"No late fee would change."</li> }
    for change in changes {
      (fee, month) = (cash(change.fee, currency), month_title(change.month))
      if change.is_removed {
        <li class="success">"The {fee} fee for {month} would be removed."</li>
      } else {
        <li class="danger">"{month} would draw a {fee} fee."</li>
      }
    }
  </ul>
}
