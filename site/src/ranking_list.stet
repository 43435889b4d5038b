// A student's own ranking, which they put in order by dragging.
import icons { Icon }
import extra/sortable { Sortable }
import ../../share/habits { Habit }
import ../../share/ordering
import ../../src/marks { Mark }
import ../../src/rankings { MyRanking }
import ./exclusions { ExcludeButton }

pub view RankingList(ranking: MyRanking, has_backup: Bool) {
  // A move shows at once, and goes back if the server refuses it.
  live ids = {
    var order = ranking.classmates.map(classmate => classmate.id)
    for call in Server.rankings.move.pending {
      ordering.move(edit order, call.args.classmate, call.args.before)
    }

    order
  }

  live shown = @ids.filter_map(id => copy ranking.classmates.first_where(it => it.id == id))

  <div class="row">
    <h2>"Your ranking"</h2>
    <span class="badge end"><Icon name={icons.lock}/>"Only you see this"</span>
  </div>
  if @shown.is_empty() {
    <p class="empty">
      if has_backup {
        "Nobody yet, so only your backup can pair you."
      } else {
        "Nobody yet. With an empty ranking and no backup, you won't be paired."
      }
    </p>
  } else {
    <p class="muted">"Drag your favorite to the top."</p>
    <Sortable
      items={@shown}
      id={classmate => classmate.id}
      name={classmate => classmate.name}
      label="Your ranking"
      class="ranking"
      on.move={Server.rankings.move(ranking.round, value.id, value.before)}
    >
      view row(classmate) {
        <span class="place">"{(@ids.find(classmate.id) else 0) + 1}"</span>
        <div class="choice">
          <span class="name">{classmate.name}</span>
          if classmate.has_left {
            <ExcludeButton round={ranking.round} id={classmate.id} name={classmate.name}/>
          }
          if classmate.mark is some(mark) {
            <ChangedHabits mark={mark}/>
            <button
              class="small"
              aria-label="Keep {classmate.name}"
              on.click={await Server.rankings.keep(ranking.round, classmate.id, mark.current)}
            >
              "Keep"
            </button>
          }
        </div>
        if classmate.has_left { <span class="badge warning">"Has left"</span> }
        <button
          class="ghost icon small"
          aria-label="Remove {classmate.name}"
          on.click={await Server.rankings.remove(ranking.round, classmate.id)}
        >
          <Icon name={icons.x}/>
        </button>
      }
    </Sortable>
    if @shown.any(classmate => classmate.has_left) {
      <p class="muted">
        "Someone who has left counts again if they come back. Removing them still lets your backup cover them, and excluding them doesn't."
      </p>
    }
  }
  <small class="muted">
    "You can only be paired with someone who ranks you or whose backup covers you, so add everyone that you'd like to live with."
  </small>
}

view ChangedHabits(mark: Mark) {
  <span class="badge warning">"Habits changed"</span>
  for habit in Habit.all {
    (accepted, current) = (mark.accepted.level(habit), mark.current.level(habit))
    if accepted == current { continue }
    <small class="change">"Was “{habit.answer(accepted)}”, now “{habit.answer(current)}”"</small>
  }
}
