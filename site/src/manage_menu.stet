// The changes that a landlord can make to a tenancy.
import calls
import icons { Icon }
import router
import widgets/dialog
import widgets/menus
import ../../src/statements { Statement }
import ../../src/tenancies
import ./charge_forms { ChargeForm }
import ./credit_form { CreditForm }
import ./tenancy_forms { EndForm, RenameForm, TermsForm }

table Change | title: Str {
  credit     | "Give a credit"
  charge     | "Add a charge"
  terms      | "Change the terms"
  ending     | "Set the last month"
  name       | "Rename the home"
}

pub view ManageMenu(statement: Statement) {
  live decision = calls.deciding_on(statement.agreement)
  var opened: Change? = none

  fn delete() {
    if await dialog.confirm(
      "Delete the tenancy of {statement.home}?",
      accept: "Delete",
      is_destructive: true,
    ) {
      await Server.tenancies.delete(@decision.seen)
      router.push("/")
    }
  }

  <menus.Menu>
    view label() { "Manage"<Icon name={icons.chevron_down}/> }
    for change in Change.all {
      <menus.MenuItem on.click={@opened = change}>{change.title}</menus.MenuItem>
    }
    if statement.payments.is_empty() {
      <menus.MenuItem on.click={await delete()}>"Delete the tenancy"</menus.MenuItem>
    }
  </menus.Menu>
  if @opened is some(change) {
    <dialog.Dialog aria-label={change.title} on.close={@opened = none}>
      <h2>{change.title}</h2>
      match change {
        :credit => <CreditForm statement={statement} on.close={@opened = none}/>
        :charge => <ChargeForm tenancy_id={statement.id} on.close={@opened = none}/>
        :terms => <TermsForm
          agreement={statement.agreement}
          today={statement.today}
          on.close={@opened = none}
        />
        :ending => <EndForm
          agreement={statement.agreement}
          unbilled={statement.unbilled}
          today={statement.today}
          on.close={@opened = none}
        />
        :name => <RenameForm id={statement.id} home={statement.home} on.close={@opened = none}/>
      }
    </dialog.Dialog>
  }
}
