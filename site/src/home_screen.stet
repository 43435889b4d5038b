// The first screen.
import ../../src/account
import ./layout { Shell }

view HomeScreen() at "/" in Shell {
  live name = await Server.account.my_name()

  <main class="flow"><h1>"Welcome, {@name}"</h1></main>
}
