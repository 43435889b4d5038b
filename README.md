# Roommates

A web app for a housing office, written in Stet. New students write a profile of their habits, join a round with the office's code, and privately rank the classmates that they could live with. When an officer closes the round, Irving's stable roommates algorithm pairs them. If the rankings allow no stable pairing, it pairs them greedily. Backups then pair those left over, and the officer is told how many temptations remain. Each student then sees their own roommate, and anyone who is unpaired can join the next round.

A backup says: "If my ranking finds nobody, I'll live with anyone left over whose habits suit me." While it's on, it covers each classmate whose six answers the student has ticked, who isn't a former roommate, and whom they've neither ranked nor excluded. A student has *listed* everyone whom they ranked or cover. Officers see whose backup is on, and how many pairs came from backups.

If a roommate drops out, or two can't live together, an officer can end the pair, and both may then join another round. From then on they're *former roommates*, and each sees that on the other's card. A backup never pairs them, so they get each other again only if both rank each other. A student whose pair is ended, or who is taken out of a round, is told by mail and on their home page. A ranking marks each classmate whose habits have changed since they were added or kept. A mark sends no mail, so a change just before closing can still be missed.

    ADMIN_EMAIL=you@example.com ADMIN_PASSWORD=choose-a-long-one stet run --watch
    stet test     # add --scripts to try the built server too, which needs Python 3 and Chromium
    stet prove

Open http://127.0.0.1:8081, sign in as that admin, and open a round. Students create their own accounts, with a code that's mailed to them, and `stet run` prints the mail. Admins invite officers on the People screen, and can demote or disable each other. The tests and `--watch` need Node 22.15 or later.

[NOTES.md](NOTES.md) has the rules and the open questions. Start reading the code at src/state.stet, src/access.stet and src/pairing/matching.stet. The page is in site/.

## What's proved
About the result that's saved, whatever closes a round, and whatever its saved rankings, backups and habits are (src/stability.stet):
- Whenever the rankings alone allow a stable pairing, the published one is stable.
- Every student has one roommate or is unpaired, and roommates have both listed each other, going by the habits at closing.
- Nobody's backup counts as listing someone whose pair with them was ended in an earlier round.
- Two students who listed each other are never both unpaired.
- The count of temptations is exact, for the pairs that are published after both steps.

Closing saves every pair that the first step makes from the saved rankings alone, so a backup never changes one (src/closing.stet). Irving's algorithm itself always finishes, and gives up only if no pairing is stable (src/pairing/).

About every change that the server can make (src/state.stet and src/soundness.stet):
- Nobody writes someone else's profile, ranking, backup or exclusions, or puts them in a round. A ranking, with its backup and exclusions, is deleted when its student leaves or is taken out of the round, and only then.
- Only an officer opens, edits or closes a round. An officer or a disabled student can't join one.
- A closed round's students, its rankings and backups, who was paired and its saved counts never change.
- Only an officer ends a pair. It ends for both students or for neither, and stays ended.
- A notice of being ended or taken out is only given by an officer, and goes when its student joins a round, and only then.
- Starting from an empty server, at most one round is open, nobody has two roommates at once, nobody has such a notice while they have a roommate or are in an open round, everyone in a round has a profile, and no ranking has its own student, anyone twice or anyone whom they're excluding. So nobody gets a roommate whom they excluded, and former roommates are paired again only if both ranked each other. Rows that an earlier release saved aren't tested for these.

About a student's own ranking (src/rankings.stet):
- The ranking that they're sent is the whole of their saved one, in order.
- Adding, removing or moving a classmate does just that, and leaves the others in their order. Only someone who is in the round can be added.
- Removing a classmate is never refused while the student is in an open round.
- A classmate is marked just when they're in the round and their habits differ from those that the student accepted, and the mark has both. Adding someone accepts their habits as they are then, and "Keep" accepts those that it's sent. Moving them, adding them twice or removing someone else leaves that alone. Someone who was listed before there were marks has no accepted habits, and so no mark.
- "Keep" doesn't change who is on the ranking, or their order.

About a student's own backup (src/backups.stet, src/classmates.stet and src/rankings.stet):
- The classmates that it's found to cover are just those that closing would count as covered at that moment. Counting them, and putting that on the cards, is only tested.
- Each card that a student is sent is marked as a former roommate's just when the office ended that classmate's pair with them.
- Turning it on or off keeps the ticks and exclusions, and saving ticks changes nothing else in it.
- Excluding a classmate takes just them off the ranking, and is never refused while both are in an open round. Ranking them, or undoing it, lifts just that exclusion. Removing someone from the ranking leaves the backup and exclusions alone.

About results and notices (src/results.stet, src/notices.stet, src/pairs.stet, src/roster.stet and src/rounds.stet):
- A student's result is their own latest one, with their saved roommate's name, address and profile, and nobody else's. They're sent none if that pair was ended.
- Ending a pair ends no other, and gives just its two students a notice. Taking a student out gives just them one. Ending it again, or taking out someone who isn't in the round, changes nothing and queues no mail.
- A student who has such a notice is sent it. Otherwise they're at most told that they were unpaired, and only if that's their latest result.
- An officer's roster has each student once, with their saved roommate and whether the pair was ended. The round's report has the saved count of temptations.

About rankings, which here include their marks, backups and exclusions (src/privacy.stet), for the calls that are listed there:
- Other people's rankings make no difference to the replies or refusals that a student gets from their queries, or from saving a profile, joining, leaving or changing their ranking. None of those changes copies a ranking into another table or a mail.
- Only the rankings' lengths, and whose backup is on, make a difference to what an officer is told by the list of rounds, a round, its roster, editing it, taking a student out, ending a pair, changing a role, disabling someone, or a refusal to close.
- Pressing "Keep" makes no difference to what those calls tell anyone else.
- These compare servers that have the same published results. They say nothing of what a result itself implies, or of a call that panics or that the store's rules refuse.

The compiler checks the rest of the program, including any route that's added later. The table of rankings is private to src/state.stet, and only the store's rules and four functions in src/access.stet can look inside one. The first gives a student their own, and the next two give an officer a length, and whether a backup is on. The fourth pairs a round. Only closing may call it, and only the routes of src/closing.stet may call closing.

The proofs are about calls that return, and they stop at the value that an export returns. They trust Stet's store and its sign-in.

## What's checked as it runs
Each time a round closes, separate code (src/audit.stet) checks again that just its students have a result, that roommates listed each other and neither excluded the other, that no backup gave anyone a former roommate, and that the counts of temptations and of pairs from backups are right. Nothing is saved otherwise. At every change, the store checks that only staff set someone else's name.

## What's only tested
- That other valid requests are accepted, and the counts of pairs, of the unpaired and of backups. src/routes.tests compares the server with a plain model over two rounds, and tries every pairing.
- That each mail is sent, that an unpaired student does get their notice, and the home page's count of marks.
- The order in which the greedy pairing and the second step take pairs.
- That a habit with no tick is refused, and that closing is refused if the number of backups has changed.
- That joining takes the code, and that promoting or disabling a student takes them out of the round.
- Who may see profiles, email addresses and join codes, and that no other call shows a student someone else's roommate.
- That other classmates can't tell who are former roommates.
- That the data of the release before former roommates opens, and that its ended pairs count. slow/upgrade.py builds that release, so `stet test` doesn't run it.
- That closing gives away no more than the result, and that the calls which src/privacy.stet leaves out give away no ranking. Timing isn't tested. Whoever runs the server can read its files.
- Accounts, mail, the spreadsheet and every screen, along with races, lost replies and crashes. test/large_round.py takes 500 students through the built server, and times the longest texts that one can send. test/large_backups.py checks that 2,000 with backups close within five seconds, which takes about 0.1, and again once all their pairs have been ended. It connects from 127.0.0.2 to 127.0.0.4 too, to stay within the limit on signing up.

## Stet's parts
The page uses the starter's look, data_table, sortable, dialog, menus, toasts, avatar and icons. Classmates are cards, and not a data table, because people read them as prose, though they use its pagination. The ranking sits beside them, and not in tabs, so that both are in view. A backup's ticks are plain checkboxes in a dialog, and not combobox's MultiSelect, so that all three answers to each habit are in view.

## Putting it online
Stet's pages are experimental, and `stet doc KNOWN.pages` lists their known bugs.

For a hosting service, run `stet release --verify --target x86_64-linux-gnu` and then `stet deploy docker`, which adds a Dockerfile and out/backup. Ship everything in out/, and give it these settings. `stet doc DEPLOY BACKUPS` has the rest.
- HOST=0.0.0.0 serves other machines, and PORT is 8080 by default. HOSTS lists the names that people call it by, separated by commas, such as notes.example.com or a router's nas.lan or nas.fritz.box. The server refuses any other, apart from an address or a local name such as localhost.
- STET_BEHIND_PROXY=https says that a proxy in front of it handles TLS. With no proxy, as on a local network, set it to `none`. Passwords and cookies then travel unencrypted.
- DATA is the folder that it saves in, which has to be on a disk that lasts. After the first start, set DATA_THERE=1, so that it won't start empty if that disk is missing. Back it up with `out/backup --from FOLDER --to NEW_FOLDER`, and never with cp.
- ADMIN_EMAIL and ADMIN_PASSWORD add an admin. Use an address that's yours, since its mail can reset the password. If no admin can sign in, a new address adds another.
- SMTP is the mail relay's HOST:PORT, and SMTP_LOGIN is user:password@HOST if it needs a login. MAIL_FROM is the sender's address, and SITE_URL is where a mail's links lead. A mail can arrive twice if the server is killed just as it's sent.

Accounts have these limits:
- 600 people can sign up at once from one network address, and then one every 6 seconds. That can hold up a large class on campus Wi-Fi.
- Each account can make 100,000 changes a day. Their replies are kept, and that many can take over 200 MB of memory.
