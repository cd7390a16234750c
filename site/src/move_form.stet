// The form in which a landlord moves a payment to another statement.
import calls
import text_search
import widgets/combobox
import ../../src/moves { Destination }
import ../../src/payment { Reason, Transfer }
import ./fee_preview { Preview }
import ./place { Place }
import ./reason_dialog { ReasonField }
import ./wording { short_month }

pub data Request { destination_id: Text, reason: Reason }

pub view MoveForm(place: Place, transfer: Transfer, on.save: Request, on.cancel) {
  live destinations = Server.moves.destinations(place.tenancy_id)
  var search = ""
  var picked_id: Text? = none
  live chosen = @destinations?.first_where(it => it.id == @picked_id)
  live matches = (@destinations else []).filter(it => text_search.contains(label(it), @search))

  fn save(reason: Reason) {
    destination = copy (@chosen else fail calls.invalid("Choose a tenancy from the list."))
    await on.save(Request { destination_id: destination.id, reason })
  }

  // allow(unchecked-edit): A move is sent with the revision of the payment that was seen.
  <form on.submit={await save(form)}>
    <div>
      <label for="destination">"Move it to"</label>
      <combobox.Combobox
        id="destination"
        placeholder="Type a home or a tenant"
        required
        autofocus
        text={@search}
        options={@matches}
        no_options={@destinations.map(_ => "There's no other tenancy like that.")}
        on.input={
          @search = value
          @picked_id = none
        }
        on.pick={
          @search = label(value)
          @picked_id = value.id
        }
      >
        view row(destination) { {label(destination)} }
      </combobox.Combobox>
    </div>
    <ReasonField/>
    if @chosen is some(destination) {
      <Outlook place={place} transfer={transfer} destination={destination} key={destination.id}/>
    }
    <footer>
      <button type="button" on.click={on.cancel()}>"Cancel"</button>
      <button class="primary">"Move payment"</button>
    </footer>
  </form>
}

// A tenant can have had the same home twice, so this says since when.
fn label(destination: Destination) -> Text {
  since = short_month(destination.first_due.year_month())
  "{destination.home} · {destination.tenant} · since {since}"
}

view Outlook(place: Place, transfer: Transfer, destination: Destination) {
  if not destination.is_same_tenant {
    <p class="alert warning">
      "That's {destination.tenant}'s statement, so two tenants will read your reason. Neither will see the other's name, home or notes."
    </p>
  }
  <div class="outlook">
    <h3>"On this statement"</h3>
    <Preview place={place} transfer={none}/>
    <h3>"On {destination.home}"</h3>
    <Preview
      place={Place { ..place, tenancy_id: destination.id, number: none }}
      transfer={transfer}
    />
  </div>
}
