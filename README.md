# Roommates

A web app for a housing office, written in Stet. New students write a profile of their habits, join a round with the office's code, and privately rank the classmates that they could live with. When an officer closes the round, Irving's stable roommates algorithm pairs them. If the rankings allow no stable pairing, it pairs them greedily. Backups then pair those left over, and the officer is told how many temptations remain. Each student then sees their own roommate, and anyone who is unpaired can join the next round.

A backup says: "If my ranking finds nobody, I'll live with anyone left over whose habits suit me." While it's on, it covers each classmate whose six answers the student has ticked, who isn't a former roommate, and whom they've neither ranked nor excluded. A student has *listed* everyone whom they ranked or cover. They join each round with the exclusions that their latest closed round ended with, an empty ranking and their backup off. Officers see whose backup is on, and how many pairs came from backups.

If a roommate drops out, or two can't live together, an officer can end the pair, and both may then join another round. From then on they're *former roommates*, and each sees that on the other's card. A backup never pairs them, so they get each other again only if both rank each other. Disabling a dropout doesn't end their pair, so the office is told that first, and the round's table marks them. A student whose pair is ended, or who is taken out of a round, is told by mail and on their home page. A ranking marks each classmate whose habits have changed since they were added or kept. A mark sends no mail, so a change just before closing can still be missed.

    ADMIN_EMAIL=you@example.com ADMIN_PASSWORD=choose-a-long-one stet run --watch
    stet test     # add --scripts to try the built server too, which needs Python 3 and Chromium
    stet prove

Open http://127.0.0.1:8081, sign in as that admin, and open a round. Students create their own accounts, with a code that's mailed to them, and `stet run` prints the mail. Admins invite officers on the People screen, and can demote or disable each other, which withdraws every unaccepted invitation to be an officer or admin. The tests and `--watch` need Node 22.15 or later, and some of the tests need Chromium.

[NOTES.md](NOTES.md) has the rules and the open questions. Start reading the code at src/state.stet, src/access.stet and src/pairing/matching.stet. The page is in site/.

## What's proved
A *temptation* is two students who ranked each other, and would both rather be together than where they are. A pairing is *stable* if it has none.

The proofs are about what the server saves and sends, and not about the screens. They trust Stet's store and its sign-in, and say nothing of a call that crashes. Unless a rule says that something is never refused, it only says what happens if the request is accepted.

**A round's result** (src/stability.stet, src/closing.stet and src/pairing/)
- Whenever the rankings alone allow a stable pairing, the published one is stable.
- Every student has one roommate or is unpaired. Roommates have both listed each other, going by the habits at closing.
- Two students who listed each other are never both unpaired.
- A backup never gives a student a former roommate, and never changes a pair that the rankings alone would make.
- The count of temptations is exact, for the pairs that are published.
- Irving's algorithm always finishes, and gives up only if the rankings allow no stable pairing.

**Every change that the server can make** (src/state.stet)
- Nobody writes someone else's profile, ranking, backup or exclusions, or puts them in a round.
- A student joins a round with just the exclusions that their latest closed round ended with. Their ranking is empty, and their backup is off, with everything ticked.
- A ranking is deleted, with its backup and that round's exclusions, just when its student leaves or is taken out.
- Only an officer opens, edits or closes a round, or takes someone else out of it. An officer or a disabled student can't join one.
- Once a round has closed, its students, rankings and backups, and who was paired, never change. Nor do its counts of temptations and of pairs from backups.
- Only an officer ends a pair. It ends for both students or for neither, and stays ended.
- Only an officer can give a student a notice that their pair was ended, or that they were taken out. It goes when they next join a round, and only then.

**The saved data** (src/soundness.stet). These hold on a new server, and every change keeps them. Nothing checks that an earlier release's data met them.
- At most one round is open, and everyone in a round has a profile.
- Nobody has two roommates at once.
- Nobody ranks themselves, anyone twice, or anyone whom they're excluding.
- Nobody gets a roommate whom they're excluding when the round closes.
- Former roommates are paired again only if both ranked each other.
- Nobody still has a notice of being ended or taken out while they have a roommate, or are in an open round.

**A student's own ranking and backup** (src/rankings.stet, src/backups.stet and src/classmates.stet)
- They're sent the whole of their saved ranking, in order.
- Adding, removing or moving a classmate leaves the others in their order. Only someone who is in the round can be added.
- While the round is open, removing a classmate is never refused. Nor is excluding one who is in it.
- Excluding a classmate takes just them off the ranking. Ranking them, or undoing the exclusion, lifts just that one. Removing someone leaves the backup and exclusions alone.
- Turning a backup on or off keeps its ticks and exclusions. Saving ticks doesn't turn it on or off, or change its exclusions.
- The server finds just the classmates that closing would count as covered at that moment. Counting them, and putting "Covered" on their cards, is only tested.
- A classmate's card says that they're a former roommate just when the office ended their pair with the reader.
- A ranked classmate is marked just when they're in the round, and their habits differ from those that the student accepted. The mark has both sets of habits. Someone who was ranked before there were marks has none.
- "Add" accepts a classmate's habits as they are then, and "Keep" accepts those that the page sends. Moving them, adding them twice or removing someone else doesn't change what was accepted.
- "Keep" doesn't change who is on the ranking, or their order.

That a student's action changes nothing else of theirs is proved only where this list says so. For example, it's only tested that moving a classmate keeps the exclusions, and that turning on a backup keeps the ranking.

**Results and notices** (src/results.stet, src/notices.stet, src/pairs.stet, src/roster.stet and src/rounds.stet)
- A student is sent their own latest result, with their roommate's saved name, address and profile, and nobody else's. They're sent none if that pair was ended.
- Ending a pair ends no other, and gives just its two students a notice. Taking a student out gives just them one.
- Ending a pair again, or taking out someone who isn't in the round, changes nothing and sends no mail.
- A student who has a notice from the office is sent it. They're told that they were unpaired only if that's their latest result.
- An officer who asks for a student's pair is sent the roommate's name and the round's just when the student has a pair that hasn't ended. Putting those in the question before disabling, and marking who is disabled, are only tested.
- An officer's roster has each student once, with their roommate and whether the pair was ended. A round's report has its saved count of temptations.

**Privacy** (src/privacy.stet). Here a ranking includes its marks, backup and exclusions.
- Other people's rankings make no difference to what a student is told as they read the site, save a profile, join, leave or change their own ranking. None of those copies a ranking into another table or a mail.
- Only the rankings' lengths, and whose backup is on, make a difference to what an officer is told. That's proved for reading rounds, rosters and a student's pair, editing a round, taking a student out, ending a pair, changing a role, disabling someone, and a refusal to close.
- Nobody else can tell from any of those that a student pressed "Keep".

These leave out what a published result implies, such as that your roommate listed you. They also leave out the mail that an officer's action sends, and any call that the store's own rules refuse.

The compiler also limits which code can read a ranking, even in a route that's added later. Only the store's rules and five functions in src/access.stet can. Two give a student their own and their last exclusions, two give an officer its length and whether its backup is on, and the fifth pairs a round. Only closing may call the fifth, and only the routes in src/closing.stet may close a round.

## What's checked as it runs
Each time a round closes, separate code (src/audit.stet) checks again that just its students have a result, that roommates listed each other and neither excluded the other, that no backup gave anyone a former roommate, and that the counts of temptations and of pairs from backups are right. Nothing is saved otherwise. At every change, the store checks that only staff set someone else's name.

## What's only tested
- That other valid requests are accepted, and the counts of pairs, of the unpaired and of backups. src/routes.tests compares the server with a plain model over two rounds, and tries every pairing.
- That a profile and a backup's ticks are saved as they were entered.
- That every classmate gets a card, and that cards and rankings have the right names.
- That taking a student out leaves everyone else in the round.
- That each mail is sent. For results, ended pairs and being taken out, src/student_mail.tests has a relay refuse it in any words and at any step, through restarts.
- That an unpaired student does get their notice, and the home page's count of marks.
- The order in which the greedy pairing and the second step take pairs.
- That a habit with no tick is refused, and that closing is refused if the number of backups has changed.
- That joining takes the code, and that promoting or disabling a student takes them out of the round.
- That disabling or demoting an admin withdraws just the invitations to be an officer or admin, even one that's being sent at that moment.
- Who may see profiles, email addresses and join codes, and that no other call shows a student someone else's roommate.
- That other classmates can't tell who are former roommates.
- That the data of two earlier releases opens, and that their ended pairs and closed rounds' exclusions count. slow/upgrade.py builds those releases, so `stet test` doesn't run it.
- That closing gives away no more than the result, and that the calls which src/privacy.stet leaves out give away no ranking. Timing isn't tested. Whoever runs the server can read its files.
- That the office's tables keep names whole and "End pair" in view, at five widths in Chromium.
- Accounts, mail, the spreadsheet and every screen, along with races, lost replies and crashes. test/large_round.py takes 500 students through the built server, and times the longest texts that one can send. test/large_rounds_in_a_row.py checks that 2,000 with backups close within five seconds, which takes about 0.1, and again once all their pairs have been ended. One of them then takes 1,999 exclusions into another round. It connects from 127.0.0.2 to 127.0.0.4 too, to stay within the limit on signing up.

## Stet's parts
The page uses the starter's look, data_table, sortable, dialog, menus, toasts, avatar and icons. Classmates are cards, and not a data table, because people read them as prose, though they use its pagination. The ranking sits beside them, and not in tabs, so that both are in view. A backup's ticks are plain checkboxes in a dialog, and not combobox's MultiSelect, so that all three answers to each habit are in view.

## Putting it online
Stet's pages are experimental, and `stet doc KNOWN.pages` lists their known bugs.

For a hosting service, run `stet release --verify --target x86_64-linux-gnu` and then `stet deploy docker`, which adds a Dockerfile and out/backup. Ship everything in out/, and give it these settings. `stet doc DEPLOY BACKUPS` has the rest.
- HOST=0.0.0.0 serves other machines, and PORT is 8080 by default. HOSTS lists the names that people call it by, separated by commas, such as notes.example.com or a router's nas.lan or nas.fritz.box. The server refuses any other, apart from an address or a local name such as localhost.
- STET_BEHIND_PROXY=https says that a proxy in front of it handles TLS. With no proxy, as on a local network, set it to `none`. Passwords and cookies then travel unencrypted.
- DATA is the folder that it saves in, which has to be on a disk that lasts. After the first start, set DATA_THERE=1, so that it won't start empty if that disk is missing. Back it up with `out/backup --from FOLDER --to NEW_FOLDER`, and never with cp.
- ADMIN_EMAIL and ADMIN_PASSWORD add an admin. Use an address that's yours, since its mail can reset the password. If no admin can sign in, a new address adds another.
- SMTP is the mail relay's HOST:PORT, and SMTP_LOGIN is user:password@HOST if it needs a login. MAIL_FROM is the sender's address, and SITE_URL is where a mail's links lead. A mail can arrive twice if the server is killed just as it's sent.

If the relay doesn't take a mail about a result, an ended pair or being taken out, it's tried again for four days, whatever the relay says and across restarts. The waits double from 30 seconds to ten minutes, and other mail goes out meanwhile. After that it's given up, and the log says so. A relay that keeps refusing gets about four tries a second, so the hourly try holds for up to about 14,000 waiting mails, or fewer if it's slow to refuse. A code to join, an invitation or a reset link is given up at once if the relay seems to refuse its address, so it has to be asked for again.

Accounts have these limits:
- 600 people can sign up at once from one network address, and then one every 6 seconds. That can hold up a large class on campus Wi-Fi.
- Each account can make 100,000 changes a day. Their replies are kept, and that many can take over 200 MB of memory.
