// The first screen. A landlord starts at the overview, and a tenant at their newest statement.
import icons { Icon }
import ../../src/overview
import ../../src/statements
import ./layout { Shell }
import ./overview_view { OverviewView }
import ./statement_screen { StatementView }

view HomeScreen() at "/" in Shell {
  live everything = await Server.overview.overview()
  live own = await Server.statements.mine()

  if @everything is some(everything) {
    <OverviewView overview={everything}/>
  } else if @own is some(statement) {
    <StatementView statement={statement} key={statement.id}/>
  } else {
    <div class="empty">
      <Icon name={icons.house}/>
      <h1>"You have no tenancy yet"</h1>
      <p>"Your statement will be here once your landlord has added one."</p>
    </div>
  }
}
