// One tenancy's statement, for its tenant or for a landlord.
import locale
import ../../src/statements { Statement }
import ./layout { Shell }
import ./month_list { MonthList }
import ./new_payment { NewPayment }
import ./summary { Summary }
import ./waiting_list { WaitingList }

view StatementScreen(id: Text) at "/tenancies/{id}" in Shell {
  live statement = await Server.statements.statement(id)

  <StatementView statement={@statement}/>
}

pub view StatementView(statement: Statement) {
  <title>{statement.home}</title>
  <header>
    <hgroup>
      <h1>{statement.home}</h1>
      <p>"Rent statement for {statement.tenant}, as of {locale.date(statement.today, :long)}"</p>
    </hgroup>
    <NewPayment statement={statement}/>
  </header>
  <Summary statement={statement}/>
  <WaitingList
    reports={statement.waiting}
    is_landlord={statement.is_landlord}
    today={statement.today}
    currency={statement.currency}
  />
  <MonthList statement={statement}/>
}
