// The first screen.
import ../../src/tenancies
import ./layout { Shell }

view HomeScreen() at "/" in Shell {
  live links = await Server.tenancies.list()

  <h1>"Tenancies"</h1>
  <ul class="list">
    for link in @links { <li>{link.home}</li> }
  </ul>
}
