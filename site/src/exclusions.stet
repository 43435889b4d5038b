// How a student excludes a classmate, and undoes that.
import ../../src/backups { MyBackup }

pub view ExcludeButton(round: Int, id: Text, name: Str) {
  <button
    class="small"
    aria-label="Exclude {name}"
    on.click={await Server.backups.exclude(round, id)}
  >
    "Exclude"
  </button>
}

pub view UndoExclusionButton(round: Int, id: Text, name: Str) {
  <button
    class="small"
    aria-label="Undo exclusion of {name}"
    on.click={await Server.backups.undo_exclusion(round, id)}
  >
    "Undo exclusion"
  </button>
}

pub view ExcludedLeavers(backup: MyBackup) {
  <ul class="list leavers">
    for leaver in backup.excluded_leavers {
      <li>
        <div>
          <span class="name">{leaver.name}</span>
          <small>"Isn't in this round, and stays excluded if they join"</small>
        </div>
        <UndoExclusionButton round={backup.round} id={leaver.id} name={leaver.name}/>
      </li>
    }
  </ul>
}
