// Where a student turns their backup on, and says which habits it takes.
import editing { Draft }
import widgets/dialog
import ../../share/habits { Habit }
import ../../share/ticks { Answers }
import ../../src/backups { MyBackup }

// The ticks are in a dialog, so that on a phone they don't push the classmates down.
pub view BackupCard(backup: MyBackup) {
  var is_choosing = false
  live is_on = Server.backups.set_on.pending_for(backup.round)?.is_on else backup.is_on

  <div class="card stack backup">
    <div class="row">
      <label>
        <input
          type="checkbox"
          role="switch"
          checked={@is_on}
          on.change={Server.backups.set_on(backup.round, checked)}
        />
        <strong>"Backup"</strong>
      </label>
      <button class="small end" on.click={@is_choosing = true}>"Choose habits"</button>
    </div>
    <small class="muted">
      "“If my ranking finds nobody, I'll live with anyone left over whose habits suit me.” "
      "The housing office sees only whether it's on."
    </small>
    <Coverage is_on={backup.is_on} covered={backup.covered}/>
  </div>
  if @is_choosing {
    <TicksDialog backup={backup} on.close={@is_choosing = false}/>
  }
}

pub view Coverage(is_on: Bool, covered: Int) {
  <p class="coverage" role="status">
    if is_on {
      "Your backup covers {covered.with_noun("classmate", "classmates")} now."
    } else {
      "Your backup is off."
    }
  </p>
}

view TicksDialog(backup: MyBackup, on.close) {
  var draft = Draft.of(backup.ticks)

  <dialog.Dialog aria-label="What can you live with?" on.close={on.close()}>
    <form
      edits={edit @draft}
      key={backup.round}
      on.submit={
        await Server.backups.set_ticks(backup.round, form)
        await on.close()
      }
    >
      <hgroup>
        <h2>"What can you live with?"</h2>
        <p>
          "Your backup covers a classmate only if all six of their answers are ticked when the round closes."
        </p>
      </hgroup>
      <AnswersField habit={:sleep} answers={edit @draft.sleep}/>
      <AnswersField habit={:tidiness} answers={edit @draft.tidiness}/>
      <AnswersField habit={:noise} answers={edit @draft.noise}/>
      <AnswersField habit={:guests} answers={edit @draft.guests}/>
      <AnswersField habit={:warmth} answers={edit @draft.warmth}/>
      <AnswersField habit={:smoking} answers={edit @draft.smoking}/>
      <footer>
        <button type="button" on.click={on.close()}>"Cancel"</button>
        <button class="primary">"Save"</button>
      </footer>
    </form>
  </dialog.Dialog>
}

view AnswersField(habit: Habit, edit answers: Draft<Answers>) {
  <fieldset form-part={edit @answers}>
    <legend>{habit.label}</legend>
    <div class="answers">
      <label><input type="checkbox" checked={edit @answers.low}/>{habit.answer(:low)}</label>
      <label><input type="checkbox" checked={edit @answers.middle}/>{habit.answer(:middle)}</label>
      <label><input type="checkbox" checked={edit @answers.high}/>{habit.answer(:high)}</label>
    </div>
  </fieldset>
}
