// The first screen.
import router
import ../../src/account
import ./layout { Shell }

view HomeScreen() at "/" in Shell {
  live name = await Server.account.my_name()
  live is_officer = await Server.account.is_officer()

  task send_officers_on {
    run while @is_officer

    router.replace("/rounds")
  }

  <main class="flow"><h1>"Welcome, {@name}"</h1></main>
}
