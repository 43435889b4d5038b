// One round, as an officer sees it.
import ../../src/rounds
import ./due_date { DueDate }
import ./layout { Shell }
import ./round_settings { EditRoundButton, JoinCode }

view RoundScreen(number: Int) at "/rounds/{number}" in Shell {
  live round = await Server.rounds.one(number)

  <title>{@round.details.title}</title>
  <main class="flow">
    <header>
      <hgroup><h1>{@round.details.title}</h1><p><DueDate due={@round.details.due}/></p></hgroup>
      <EditRoundButton round={@round}/>
    </header>
    <JoinCode round={@round}/>
  </main>
}
