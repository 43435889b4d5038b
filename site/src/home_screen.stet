// A student's first screen.
import router
import ../../src/account
import ../../src/entries
import ../../src/notices { MyNotice }
import ../../src/results
import ./layout { Shell }
import ./promises { Promises }
import ./roommate { Introduction }
import ./steps { Steps }

view HomeScreen() at "/" in Shell {
  live name = await Server.account.my_name()
  live is_officer = await Server.account.is_officer()
  live progress = await Server.entries.progress()
  live outcome = await Server.results.mine()
  live notice = await Server.notices.mine()

  task send_officers_on {
    run while @is_officer

    router.replace("/rounds")
  }

  if @is_officer { return }
  <main class="flow">
    if @outcome is some(outcome) and outcome.roommate is some(theirs) {
      <Introduction my_name={@name} outcome={outcome} roommate={theirs}/>
    } else {
      <hgroup>
        <h1>"Welcome, {@name}"</h1><p>"Let's find someone that you'd like to live with."</p>
      </hgroup>
      if @notice is some(notice) { <Notice notice={notice}/> }
      <div class="overview">
        <Steps progress={@progress}/>
        <Promises/>
      </div>
    }
  </main>
}

view Notice(notice: MyNotice) {
  <div class="alert warning">
    <div>
      match notice {
        :unpaired(round_title) => {
          <strong>"You weren't paired in “{round_title}”."</strong>
          <p>
            "That can happen to anyone, even just from an odd number. The housing office has you on its list of unpaired students, and you can join its next round."
          </p>
        }
        :pair_ended(round_title) => {
          <strong>"The housing office ended your pairing in “{round_title}”."</strong>
          <p>"You no longer have a roommate, and you may join another round."</p>
        }
        :taken_out(round_title) => {
          <strong>"The housing office took you out of “{round_title}”."</strong>
          <p>
            "Your ranking was deleted. So were your backup and that round's changes to your exclusions. You won't be paired unless you join a round again. If you do, you'll start with any exclusions from your latest closed round."
          </p>
        }
      }
    </div>
  </div>
}
