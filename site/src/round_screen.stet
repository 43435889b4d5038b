// One round, as an officer sees it.
import ../../src/roster
import ../../src/rounds
import ./due_date { DueDate }
import ./layout { Shell }
import ./roster_table { OpenRoster }
import ./round_settings { EditRoundButton, JoinCode }

view RoundScreen(number: Int) at "/rounds/{number}" in Shell {
  live round = await Server.rounds.one(number)
  live students = await Server.roster.students(number)

  <title>{@round.details.title}</title>
  <main class="flow">
    <header>
      <hgroup><h1>{@round.details.title}</h1><p><DueDate due={@round.details.due}/></p></hgroup>
      <EditRoundButton round={@round}/>
    </header>
    <JoinCode round={@round}/>
    <dl class="stats">
      <div><dt>"Students"</dt><dd>"{@round.turnout.students}"</dd></div>
      <div><dt>"Have ranked someone"</dt><dd>"{@round.turnout.ranked}"</dd></div>
      <div><dt>"Haven't yet"</dt><dd>"{@round.turnout.students - @round.turnout.ranked}"</dd></div>
    </dl>
    <OpenRoster number={number} students={@students}/>
  </main>
}
