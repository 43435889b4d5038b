// What an officer sees of a round that has closed.
import icons { Icon }
import locale
import ../../src/roster { Row }
import ../../src/rounds { Report, Summary }
import ./roster_table { PairedRoster, UnpairedRoster }

pub view RoundReport(
  round: Summary,
  report: Report,
  students: List<Row>,
  disabled_ids: List<Text>,
) {
  <header>
    <hgroup>
      <h1>{round.details.title}</h1><p>"Closed on {locale.date_time(report.closed_at)}."</p>
    </hgroup>
    <a class="button" href="/rounds/{round.number}/roommates.csv" download="roommates.csv">
      <Icon name={icons.download}/>"Download spreadsheet"
    </a>
  </header>
  <Verdict temptations={report.temptations}/>
  <dl class="stats">
    <div><dt>"Students"</dt><dd>"{round.turnout.students}"</dd></div>
    <div><dt>"Pairs"</dt><dd>"{report.pairs}"</dd></div>
    <div><dt>"Pairs from backups"</dt><dd>"{report.backup_pairs}"</dd></div>
    <div><dt>"Unpaired"</dt><dd>"{report.unpaired}"</dd></div>
    <div><dt>"Temptations"</dt><dd>"{report.temptations}"</dd></div>
  </dl>
  if report.unpaired > 0 {
    <section id="unpaired">
      <hgroup>
        <h2>"Unpaired"</h2>
        <p>
          "No two of these students both listed each other, by ranking or by backup. They can join another round."
        </p>
      </hgroup>
      <UnpairedRoster students={students.filter(student => student.roommate is none)}/>
    </section>
  }
  <section id="paired">
    <h2>"Roommates"</h2>
    <PairedRoster
      number={round.number}
      students={students.filter(student => student.roommate is not none)}
      disabled_ids={disabled_ids}
    />
  </section>
}

view Verdict(temptations: Int) {
  if temptations == 0 {
    <div class="alert success">
      <Icon name={icons.circle_check}/>
      <div>
        <strong>"This pairing is stable."</strong>
        <p>
          "No two students who ranked each other would both rather be with each other than where they are."
        </p>
      </div>
    </div>
  } else {
    <div class="alert warning">
      <Icon name={icons.triangle_alert}/>
      <div>
        <strong>"No stable pairing exists for these rankings."</strong>
        <p>
          "Students who ranked each other were paired instead, keenest first, and then any backups were used. "
          "{temptations.with_noun("temptation remains", "temptations remain")}. "
          "A temptation is two students who ranked each other, and would both rather be with each other than where they are."
        </p>
      </div>
    </div>
  }
}
