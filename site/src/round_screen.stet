// One round, as an officer sees it.
import calls
import widgets/dialog
import ../../src/closing
import ../../src/people
import ../../src/roster { Row }
import ../../src/rounds { Summary }
import ./due_date { DueDate }
import ./layout { Shell }
import ./roster_table { OpenRoster }
import ./round_report { RoundReport }
import ./round_settings { EditRoundButton, JoinCode }

view RoundScreen(number: Int) at "/rounds/{number}" in Shell {
  live round = await Server.rounds.one(number)
  live students = await Server.roster.students(number)
  live disabled_ids = await Server.people.disabled_ids()

  <title>{@round.details.title}</title>
  <main class="flow">
    if @round.report is some(report) {
      <RoundReport
        round={@round}
        report={report}
        students={@students}
        disabled_ids={@disabled_ids}
      />
    } else {
      <OpenRound round={@round} students={@students}/>
    }
  </main>
}

view OpenRound(round: Summary, students: List<Row>) {
  live decision = calls.deciding_on(round.turnout)

  action close() {
    skip if running

    if await dialog.confirm(
      "Close the round?",
      detail: warning(students),
      accept: "Close and pair",
    ) {
      await Server.closing.close(round.number, @decision.seen)
    }
  }

  <header>
    <hgroup><h1>{round.details.title}</h1><p><DueDate due={round.details.due}/></p></hgroup>
    <EditRoundButton round={round}/>
    <button class="primary" on.click={close()}>"Close the round"</button>
  </header>
  <JoinCode round={round}/>
  <dl class="stats">
    <div><dt>"Students"</dt><dd>"{round.turnout.students}"</dd></div>
    <div><dt>"Have ranked someone"</dt><dd>"{round.turnout.ranked}"</dd></div>
    <div><dt>"Haven't yet"</dt><dd>"{round.turnout.students - round.turnout.ranked}"</dd></div>
    <div><dt>"Backups on"</dt><dd>"{round.turnout.backups}"</dd></div>
  </dl>
  <section>
    <h2>"Who has joined"</h2><OpenRoster number={round.number} students={students}/>
  </section>
}

fn warning(students: [Row]) -> Text {
  finality = "Students see their results at once, and this can't be undone."
  idle = students.count(student => student.ranked == 0 and not student.has_backup)
  if idle == 0 { return finality }
  "{idle.with_noun("student hasn't", "students haven't")} ranked anyone or turned on a backup, and will be unpaired. {finality}"
}
