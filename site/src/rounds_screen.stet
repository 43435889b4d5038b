// An officer's first screen, which lists the rounds and opens the next one.
import router
import ../../src/rounds { Summary }
import ./due_date { DueDate }
import ./layout { Field, Shell }

view RoundsScreen() at "/rounds" in Shell {
  live all_rounds = await Server.rounds.list()

  <title>"Rounds"</title>
  <main class="flow narrow">
    <hgroup>
      <h1>"Rounds"</h1>
      <p>"Students join a round with its code, and rank each other. Closing it pairs them."</p>
    </hgroup>
    for round in @all_rounds { <RoundCard round={round}/> }
    if @all_rounds.all(round => round.report is not none) {
      <NewRoundForm is_first={@all_rounds.is_empty()}/>
    }
  </main>
}

view RoundCard(round: Summary) {
  <a class="card round" href="/rounds/{round.number}" aria-label={round.details.title}>
    <h2>{round.details.title}</h2>
    if round.report is some(report) {
      if report.temptations == 0 {
        <span class="badge success">"Stable"</span>
      } else {
        <span class="badge warning">"No stable pairing"</span>
      }
      <p class="muted">"{report.pairs.with_noun("pair", "pairs")}, {report.unpaired} unpaired"</p>
    } else {
      <span class="badge primary">"Open"</span>
      <p class="muted">
        "{round.turnout.students.with_noun("student", "students")} so far. "
        <DueDate due={round.details.due}/>
      </p>
    }
  </a>
}

view NewRoundForm(is_first: Bool) {
  <form
    class="card"
    on.submit={
      number = await Server.rounds.open(form)
      router.push("/rounds/{number}")
    }
  >
    if is_first {
      <h2>"Open the first round"</h2>
    } else {
      <hgroup>
        <h2>"Open another round"</h2>
        <p>"Any student who doesn't have a roommate yet can join it."</p>
      </hgroup>
    }
    <Field label="Name" name="title" required placeholder="First-years, fall term"/>
    <Field label="Rankings are due" name="due" type="date" required/>
    <p class="muted">"Students are shown that date. The round stays open until you close it."</p>
    <footer><button class="primary">"Open round"</button></footer>
  </form>
}
