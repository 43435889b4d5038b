// What an officer can change while a round is open.
import editing { Draft }
import icons { Icon }
import widgets/dialog
import widgets/toasts
import ../../src/rounds { Summary }
import ./layout { Field }

pub view EditRoundButton(round: Summary) {
  var is_editing = false

  <button class="ghost" on.click={@is_editing = true}><Icon name={icons.pencil}/>"Edit"</button>
  if @is_editing {
    <EditDialog round={round} on.close={@is_editing = false}/>
  }
}

view EditDialog(round: Summary, on.close) {
  var draft = Draft.of(round.details)

  <dialog.Dialog aria-label="Edit this round" on.close={on.close()}>
    <form
      edits={edit @draft}
      key={round.number}
      on.submit={
        await Server.rounds.update(round.number, form)
        await on.close()
      }
    >
      <h2>"Edit this round"</h2>
      <Field label="Name of the round" value={edit @draft.title} required/>
      <Field label="Rankings are due" type="date" value={edit @draft.due} required/>
      <footer>
        <button type="button" on.click={on.close()}>"Cancel"</button>
        <button class="primary">"Save"</button>
      </footer>
    </form>
  </dialog.Dialog>
}

pub view JoinCode(round: Summary) {
  action copy_code() {
    skip if running

    if await Clipboard.write(round.join_code) {
      toasts.show("The code is copied.", kind: :success)
    } else {
      toasts.show("The code couldn't be copied. Select it and copy it yourself.", kind: :error)
    }
  }

  action replace_code() {
    skip if running

    detail = "The old one will stop working. Students who have already joined stay in."
    if await dialog.confirm("Replace the join code?", detail: detail, accept: "Replace it") {
      await Server.rounds.replace_code(round.number)
    }
  }

  <div class="card row">
    <code class="join-code">{round.join_code}</code>
    <p>
      <strong>"Send this join code to new students."</strong>
      <span class="muted">"Anyone who has it can join, and read the others' profiles."</span>
    </p>
    <button on.click={copy_code()}><Icon name={icons.copy_icon}/>"Copy"</button>
    <button class="ghost" on.click={replace_code()}>"Replace"</button>
  </div>
}
