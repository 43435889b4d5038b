// What a student has done so far, and what comes next.
import icons { Icon }
import widgets/dialog
import ../../src/entries { OpenRound, Progress }
import ./backup_card { Coverage }
import ./due_date { DueDate }

type Stage = done | current | later

pub view Steps(progress: Progress) {
  <ol class="steps card">
    <ProfileStep has_profile={progress.has_profile}/>
    <JoinStep progress={progress}/>
    <RankStep round={progress.round}/>
    <Step title="Meet your roommate" stage={:later}>
      <p>"When the housing office closes the round, your result appears here."</p>
    </Step>
  </ol>
}

view Step(title: Str, stage: Stage, children: view()) {
  <li class={stage.name} aria-current={if stage is :current { "step" }}>
    <span class="marker">
      if stage is :done { <Icon name={icons.check} aria-label="Done"/> }
    </span>
    <div><h2>{title}</h2>children()</div>
  </li>
}

view ProfileStep(has_profile: Bool) {
  <Step title="Say how you live" stage={if has_profile { :done } else { :current }}>
    if has_profile {
      <a href="/profile">"Edit your profile"</a>
    } else {
      <p>"Six quick questions about your habits, and a few words about you."</p>
      <a class="button primary" href="/profile">"Write your profile"</a>
    }
  </Step>
}

view JoinStep(progress: Progress) {
  match progress.round {
    none => {
      <Step title="Join your class" stage={:later}>
        <p>"No round is open right now. The housing office will give you a code when one is."</p>
      </Step>
    }
    some(round) if round.has_joined => {
      <Step title="Join your class" stage={:done}><Membership round={round}/></Step>
    }
    some(round) => {
      <Step title="Join your class" stage={if progress.has_profile { :current } else { :later }}>
        <p>
          "“{round.details.title}” is open, and the housing office has its code. "
          <DueDate due={round.details.due}/>
        </p>
        if progress.has_profile { <JoinForm number={round.number}/> }
      </Step>
    }
  }
}

view JoinForm(number: Int) {
  <form class="row" on.submit={await Server.entries.join(number, form)}>
    <div>
      <input
        name="code"
        aria-label="Join code"
        placeholder="Join code"
        autocomplete="off"
        required
      />
    </div>
    <button class="primary">"Join the round"</button>
  </form>
}

view Membership(round: OpenRound) {
  action leave(number: Int) {
    skip if running

    detail = "You won't be paired. Your ranking and backup will be deleted, and so will this round's changes to your exclusions. You can join again until it closes, and will start with any exclusions from your latest closed round."
    if await dialog.confirm(
      "Leave this round?",
      detail: detail,
      accept: "Leave",
      is_destructive: true,
    ) {
      await Server.entries.leave(number)
    }
  }

  <p>
    "You're in “{round.details.title}” with {round.classmates.with_noun("classmate", "classmates")} so far."
  </p>
  <button class="link" on.click={leave(round.number)}>"Leave the round"</button>
}

view RankStep(round: OpenRound?) {
  title = "Rank who you could live with"

  if round is some(joined) and joined.has_joined {
    <Step title={title} stage={:current}>
      <p>
        "You've ranked {joined.ranked} of {joined.classmates}. " <DueDate due={joined.details.due}/>
      </p>
      <Coverage is_on={joined.has_backup} covered={joined.covered}/>
      if joined.marked > 0 {
        <div class="alert warning">
          "{joined.marked.with_noun("classmate on your ranking has", "classmates on your ranking have")} changed their habits."
        </div>
      }
      <a class="button primary" href="/ranking">"Rank your classmates"</a>
    </Step>
  } else {
    <Step title={title} stage={:later}>
      <p>"Read your classmates' profiles, and put the ones that you like in order."</p>
    </Step>
  }
}
