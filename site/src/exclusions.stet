// How a student excludes a classmate, and undoes that.
import ../../src/backups { MyBackup }

pub view ExcludeButton(round: Int, id: Text, name: Str) {
  <button
    class="small"
    aria-label="Exclude {name}"
    on.click={await Server.backups.exclude(round, id)}
  >
    "Exclude"
  </button>
}

pub view UndoExclusionButton(round: Int, id: Text, name: Str) {
  <button
    class="small"
    aria-label="Undo exclusion of {name}"
    on.click={await Server.backups.undo_exclusion(round, id)}
  >
    "Undo exclusion"
  </button>
}

// Those who are excluded and have no card, since they've left the round or never joined it.
pub view ExcludedAbsentees(backup: MyBackup) {
  <ul class="list leavers">
    for absentee in backup.excluded_leavers {
      <li>
        <div>
          <span class="name">{absentee.name}</span>
          <small>"Isn't in this round, and stays excluded if they join"</small>
        </div>
        <UndoExclusionButton round={backup.round} id={absentee.id} name={absentee.name}/>
      </li>
    }
  </ul>
}
