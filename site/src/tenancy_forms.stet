// The forms that change a tenancy.
import calls
import editing { Draft }
import time { Date, YearMonth }
import widgets/toasts
import ../../src/tenancies { Agreement }
import ../../src/tenancy { Home }
import ./layout { Field }
import ./wording { month_title }

pub view TermsForm(agreement: Agreement, today: Date, on.close) {
  live decision = calls.deciding_on(agreement)
  live months = offered_months(agreement, today).filter(it => it <= (agreement.last_month else it))
  var month = @months.first_where(it => it > today.year_month()) else @months.last()
  live current = agreement.periods.last_where(it => it.month <= (@month else it.month))?.terms

  // allow(unchecked-edit): The call is sent with the agreement that was seen.
  <form
    on.submit={
      await Server.tenancies.set_terms(@decision.seen, form)
      toasts.show("Terms changed", kind: :success)
      on.close()
    }
  >
    <div>
      <label>
        "From" <select name="month" value={edit @month}><MonthOptions months={@months}/></select>
      </label>
      <small class="hint">
        "Once there are payments, a month that's already due can only be eased, and that can't be undone. A paid month that's due within 30 days has to stay paid. The tenant is mailed about any change."
      </small>
    </div>
    <Field
      label="Monthly rent"
      name="terms.rent"
      inputmode="decimal"
      value={@current?.rent}
      required
    />
    <div class="pair">
      <Field
        label="Days of grace"
        name="terms.grace_days"
        inputmode="numeric"
        value={@current?.grace_days}
        required
      />
      <Field
        label="Late fee"
        name="terms.late_fee"
        inputmode="decimal"
        value={@current?.late_fee}
        required
      />
    </div>
    <SaveOrCancel on.cancel={on.close()}/>
  </form>
}

pub view EndForm(agreement: Agreement, unbilled: [YearMonth], today: Date, on.close) {
  live decision = calls.deciding_on(agreement)
  var last_month = agreement.last_month
  live added = unbilled.filter(it => it <= (@last_month else it))

  // allow(unchecked-edit): The call is sent with the agreement that was seen.
  <form
    on.submit={
      await Server.tenancies.set_last_month(@decision.seen, form)
      on.close()
    }
  >
    <div>
      <label>
        "Last month"
        <select name="last_month" value={edit @last_month}>
          <option value="">"None, it runs on"</option>
          <MonthOptions months={offered_months(agreement, today)}/>
        </select>
      </label>
      <small class="hint">
        "No rent is charged after it. The tenant keeps their statement, and can pay what's left."
      </small>
    </div>
    <div role="status">
      if not @added.is_empty() {
        <p class="alert warning">
          "This adds rent that's already due, which will never draw a late fee: {@added.map(month_title).join(", ")}."
        </p>
      }
    </div>
    <SaveOrCancel on.cancel={on.close()}/>
  </form>
}

pub view RenameForm(id: Text, home: Home, on.close) {
  var draft = Draft.of(home)

  <form
    edits={edit @draft}
    key={id}
    on.submit={
      await Server.tenancies.rename(id, form)
      on.close()
    }
  >
    <Field label="Home" value={edit @draft} required autocomplete="off"/>
    <SaveOrCancel on.cancel={on.close()}/>
  </form>
}

// These run from the tenancy's first month to the end of next year.
fn offered_months(agreement: Agreement, today: Date) -> List<YearMonth> {
  agreement.first_due.year_month().through(YearMonth { year: today.year + 1, month: 12 })
}

pub view MonthOptions(months: [YearMonth]) {
  for month in months key "{month}" { <option value="{month}">{month_title(month)}</option> }
}

view SaveOrCancel(on.cancel) {
  <footer>
    <button type="button" on.click={on.cancel()}>"Cancel"</button>
    <button class="primary">"Save"</button>
  </footer>
}
