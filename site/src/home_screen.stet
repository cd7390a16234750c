// The first screen. A tenant starts at their newest statement.
import ../../src/statements
import ../../src/tenancies
import ./layout { Shell }
import ./statement_screen { StatementView }

view HomeScreen() at "/" in Shell {
  live own = await Server.statements.mine()
  live links = await Server.tenancies.list()

  if @own is some(statement) {
    <StatementView statement={statement} key={statement.id}/>
  } else {
    <h1>"Tenancies"</h1>
    <ul class="list">
      for link in @links { <li><a href="/tenancies/{link.id}">{link.home}</a></li> }
    </ul>
  }
}
