// Where a student browses their classmates, and ranks the ones that they could live with.
import icons { Icon }
import extra/data_table/pagination { Pagination }
import ../../share/habits { Habit }
import ../../src/backups
import ../../src/classmates { Classmate, Standing }
import ../../src/rankings { MyRanking }
import ./backup_card { BackupCard }
import ./due_date { DueDate }
import ./exclusions { ExcludeButton, ExcludedAbsentees, UndoExclusionButton }
import ./layout { Shell }
import ./profile_card { ProfileSummary }
import ./ranking_list { RankingList }

view RankingScreen(
  edit search: Text = "",
  edit same: Text = "",
  edit only: Text = "",
  edit page: Int = 1,
) at "/ranking" in Shell {
  live ranking = await Server.rankings.mine()
  live backup = await Server.backups.mine()
  live found = await Server.classmates.browse(
    @search,
    Habit.from_name(@same),
    @page,
    Standing.from_name(@only),
  )

  <title>"Rank your classmates"</title>
  <main class="flow">
    <hgroup>
      <h1>"Who could you live with?"</h1>
      <p><DueDate due={@ranking.details.due}/>" Your ranking is saved as you go."</p>
    </hgroup>
    <div class="desk">
      <aside class="stack">
        // This comes first, so that a long ranking doesn't hide it.
        <BackupCard backup={@backup}/>
        <div class="card stack"><RankingList ranking={@ranking} has_backup={@backup.is_on}/></div>
      </aside>
      <div class="stack">
        <div class="row filters" id="filters" tabindex="-1">
          <input
            type="search"
            aria-label="Search"
            placeholder="Name, subject or interest"
            value={edit @search}
            on.input={@page = 1}
          />
          <select aria-label="Habit in common" value={edit @same} on.change={@page = 1}>
            <option value="">"Any habits"</option>
            for habit in Habit.all {
              <option value={habit.name}>"{habit.label}: like me"</option>
            }
          </select>
          <select aria-label="Show" value={edit @only} on.change={@page = 1}>
            <option value="">"Everyone"</option>
            <option value={Standing.covered.name}>"Covered"</option>
            <option value={Standing.excluded.name}>"Excluded"</option>
          </select>
          <p class="muted end" role="status">{@found.total.with_noun("classmate", "classmates")}</p>
        </div>
        if @only == Standing.excluded.name and not @backup.excluded_leavers.is_empty() {
          <ExcludedAbsentees backup={@backup}/>
        } else if @found.total == 0 {
          <p class="empty">
            if @search.is_empty() and @same.is_empty() and @only.is_empty() {
              "You're the first one here. Classmates will appear as they join."
            } else {
              "Nobody matches that."
            }
          </p>
        }
        <div class="classmates">
          for classmate in @found.classmates {
            <ClassmateCard classmate={classmate} ranking={@ranking}/>
          }
        </div>
        if @found.page_count > 1 {
          <Pagination
            page={@found.page}
            page_count={@found.page_count}
            on.change={
              @page = value
              Window.focus("filters")
            }
          />
        }
      </div>
    </div>
  </main>
}

view ClassmateCard(classmate: Classmate, ranking: MyRanking) {
  live place = ranking.classmates.find_where(ranked => ranked.id == classmate.id)

  <article class="card stack" class.ranked={@place is not none} tabindex="-1">
    <ProfileSummary
      name={classmate.name}
      profile={classmate.profile}
      in_common={classmate.in_common}
    />
    if classmate.is_former_roommate {
      <p>
        <span class="badge warning">"Former roommate"</span>
        " "
        <small class="muted">"You can be paired again only if you both rank each other."</small>
      </p>
    }
    <div class="row verdict">
      <small class="muted">"{classmate.in_common.size} of {Habit.all.size} habits in common"</small>
      if @place is some(place) {
        <strong class="end">"Your #{place + 1}"</strong>
      } else if classmate.standing is some(:covered) {
        <span class="status success end">"Covered"</span>
      } else if classmate.standing is some(:excluded) {
        <span class="status danger end">"Excluded"</span>
      }
    </div>
    <div class="row">
      if classmate.standing is some(:excluded) {
        <UndoExclusionButton round={ranking.round} id={classmate.id} name={classmate.name}/>
      } else {
        <ExcludeButton round={ranking.round} id={classmate.id} name={classmate.name}/>
      }
      if @place is none {
        <button
          class="small end"
          aria-label="Add {classmate.name}"
          on.click={await Server.rankings.add(ranking.round, classmate.id)}
        >
          <Icon name={icons.plus}/>"Add"
        </button>
      }
    </div>
  </article>
}
