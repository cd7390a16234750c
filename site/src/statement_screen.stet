// One tenancy's statement, for its tenant or for a landlord.
import icons { Icon }
import locale
import widgets/tabs
import ../../src/spreadsheet
import ../../src/statements { Statement }
import ./charge_list { ChargeList }
import ./credit_list { CreditList }
import ./layout { Shell }
import ./manage_menu { ManageMenu }
import ./month_list { MonthList }
import ./new_payment { NewPayment }
import ./payment_history { RecentChanges }
import ./payment_table { PaymentTable }
import ./summary { Summary }
import ./terms_panel { TermsPanel }
import ./waiting_list { WaitingList }
import ./wording { month_title }

table Section | title: Str {
  months      | "Months"
  payments    | "Payments"
  extras      | "Credits and charges"
  terms       | "Terms"
}

view StatementScreen(id: Text) at "/tenancies/{id}" in Shell {
  live statement = await Server.statements.statement(id)

  <StatementView statement={@statement}/>
}

pub view StatementView(statement: Statement) {
  var section = Section.months
  live has_extras = not statement.credited.is_empty() or not statement.charges.is_empty()

  <title>{statement.home}</title>
  <header>
    <hgroup>
      <h1>{statement.home}</h1>
      <p>
        "Rent statement for {statement.tenant}, as of {locale.date(statement.today, :long)}"
        if statement.agreement.last_month is some(last) {
          " · Tenancy ends with {month_title(last)}"
        }
      </p>
    </hgroup>
    <Actions statement={statement}/>
  </header>
  <Summary statement={statement}/>
  if not statement.is_landlord { <RecentChanges statement={statement}/> }
  <WaitingList
    reports={statement.waiting}
    is_landlord={statement.is_landlord}
    today={statement.today}
    currency={statement.currency}
  />
  <tabs.Tabs
    id="statement"
    aria-label="Statement"
    items={Section.all.filter(it => it is not :extras or @has_extras)}
    selected={@section}
    on.select={@section = value}
  >
    view label(item) { {item.title} }
  </tabs.Tabs>
  <tabs.Panel id="statement" class="stack">
    match @section {
      :months => <MonthList statement={statement}/>
      :payments => <PaymentTable statement={statement}/>
      :extras => {}
      :terms => <TermsPanel statement={statement}/>
    }
    // These are printed under whichever section is open.
    if @has_extras {
      <div class="stack extras" class.print-only={@section is not :extras}>
        if not statement.charges.is_empty() { <ChargeList statement={statement}/> }
        if not statement.credited.is_empty() {
          <CreditList months={statement.credited} currency={statement.currency}/>
        }
      </div>
    }
  </tabs.Panel>
}

view Actions(statement: Statement) {
  fn download() {
    text = await Server.spreadsheet.as_csv(statement.id)
    Files.download(Files.from_bytes("{statement.home} {statement.today}.csv", "text/csv", text))
  }

  <div class="row actions">
    <button class="ghost wide-only" on.click={Window.print()}>
      <Icon name={icons.printer}/>"Print"
    </button>
    <button class="ghost" on.click={await download()}>
      <Icon name={icons.download}/>"Download"
    </button>
    if statement.is_landlord { <ManageMenu statement={statement}/> }
    <NewPayment statement={statement}/>
  </div>
}
