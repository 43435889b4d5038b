// A student's first screen.
import router
import ../../src/account
import ../../src/entries
import ./layout { Shell }
import ./steps { Steps }

view HomeScreen() at "/" in Shell {
  live name = await Server.account.my_name()
  live is_officer = await Server.account.is_officer()
  live progress = await Server.entries.progress()

  task send_officers_on {
    run while @is_officer

    router.replace("/rounds")
  }

  if @is_officer { return }
  <main class="flow">
    <h1>"Welcome, {@name}"</h1>
    <Steps progress={@progress}/>
  </main>
}
