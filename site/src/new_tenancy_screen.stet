// Where a landlord adds a tenancy.
import router
import widgets/toasts
import ../../src/office
import ../../src/tenancies
import ./layout { Field, Shell }

view NewTenancyScreen() at "/new-tenancy" in Shell {
  live settings = await Server.office.settings()

  <title>"Add a tenancy"</title>
  <hgroup>
    <h1>"Add a tenancy"</h1>
    <p>"A new tenant is invited by email. One who already has an account keeps it."</p>
  </hgroup>
  <form
    class="card form-card"
    on.submit={
      id = await Server.tenancies.add(form)
      toasts.show("Tenancy added", kind: :success)
      router.push("/tenancies/{id}")
    }
  >
    <Field
      label="Home"
      name="home"
      placeholder="14 Alder Street, Apt 2"
      required
      autocomplete="off"
    />
    <div class="pair">
      <Field label="Tenant's name" name="name" required autocomplete="off"/>
      <Field label="Tenant's email" name="email" type="email" required autocomplete="off"/>
    </div>
    <div class="pair">
      <Field
        label="Monthly rent ({@settings.currency.code})"
        name="terms.rent"
        inputmode="decimal"
        required
      />
      <Field
        label="First rent is due on"
        hint="Later rent is due on the same day of each month."
        name="first_due"
        type="date"
        required
      />
    </div>
    <div class="pair">
      <Field
        label="Days of grace"
        hint="With 5, rent that's due on the 1st is on time through the 6th."
        name="terms.grace_days"
        inputmode="numeric"
        value="5"
        required
      />
      <Field
        label="Late fee ({@settings.currency.code})"
        hint="It's charged once for each late month."
        name="terms.late_fee"
        inputmode="decimal"
        required
      />
    </div>
    <footer>
      <button type="button" on.click={router.push("/")}>"Cancel"</button>
      <button class="primary">"Add tenancy"</button>
    </footer>
  </form>
}
