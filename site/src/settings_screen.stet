// The landlord's settings.
import editing { Draft }
import text_search
import widgets/combobox
import widgets/toasts
import ../../share/money { Currency }
import ../../src/office
import ./layout { Shell }

view SettingsScreen() at "/settings" in Shell {
  live settings = await Server.office.settings()
  live zones = await Server.office.time_zones()
  var draft = Draft.of(@settings)
  var search = ""
  live matches = @zones.map(zone_option).filter(zone => text_search.contains(zone.label, @search))

  <title>"Settings"</title>
  <hgroup><h1>"Settings"</h1><p>"These apply to every tenancy."</p></hgroup>
  <form
    class="card form-card"
    edits={edit @draft}
    key={1}
    on.submit={
      await Server.office.change_settings(form)
      toasts.show("Settings saved", kind: :success)
    }
  >
    <div>
      <label for="time-zone">"Time zone"</label>
      <combobox.SelectField
        id="time-zone"
        placeholder="Type a large city near you"
        value={edit @draft.time_zone}
        options={@matches[..min(@matches.size, 50)]}
        saved={@settings.time_zone.map(zone_option)}
        on.search={@search = value}
      />
      <small class="hint">"The last day of grace ends at midnight there."</small>
    </div>
    <div>
      <label>
        "Currency"
        <select value={edit @draft.currency}>
          for currency in Currency.all { <option value={currency.name}>{currency.title}</option> }
        </select>
      </label>
      <small class="hint">"This changes the sign on every amount, and converts nothing."</small>
    </div>
    <div>
      <label>"How to pay" <textarea rows="3" value={edit @draft.how_to_pay}></textarea></label>
      <small class="hint">
        "Every tenant sees this. Give your bank details, or where to leave a check."
      </small>
    </div>
    <footer><button class="primary">"Save settings"</button></footer>
  </form>
}

fn zone_option(name: Text) -> combobox.Option {
  combobox.Option { value: name, label: name.replace("_", " ") }
}
