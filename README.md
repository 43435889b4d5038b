# Roommates

A web app for a housing office, written in Stet. New students write a profile of their habits, join a round with the office's code, and privately rank the classmates that they could live with. When an officer closes the round, Irving's stable roommates algorithm pairs them. If no stable pairing exists, the app says so, pairs them greedily, and tells the officer how many temptations remain. Each student then sees their own roommate, and anyone who is unpaired can join the next round.

    ADMIN_EMAIL=you@example.com ADMIN_PASSWORD=choose-a-long-one stet run --watch
    stet test     # add --scripts to try the built server too, which needs Python 3 and Chromium
    stet prove

Open http://127.0.0.1:8081, sign in as that admin, and open a round. Students create their own accounts, with a code that's mailed to them, and `stet run` prints the mail. Admins invite officers on the People screen, and can demote or disable each other. The tests and `--watch` need Node 22.15 or later.

[NOTES.md](NOTES.md) has the rules and the open questions. Start reading the code at src/state.stet, src/access.stet and src/pairing/matching.stet. The page is in site/.

## What's proved
About the pairing, for any rankings of any class (src/pairing/):
- Whenever a stable pairing exists, the one that's found is stable. Irving's algorithm always finishes, and gives up only if there's none.
- Every student has one roommate or none, and roommates have both listed each other.
- Two students who listed each other are never both unpaired.
- The temptations that it finds are exactly those that remain.

About every change that the server can make (src/state.stet):
- Only a student can write their own profile or ranking, or put themselves in a round. A ranking is only deleted if its student is out of the round.
- Only an officer opens, edits or closes a round.
- A closed round's students, rankings and result never change.

About privacy (src/privacy.stet):
- Changing someone else's ranking makes no difference to a student's progress, profile, ranking, list of classmates or published result, as the server sends them.
- The compiler checks that only three functions in src/access.stet, and the store's rules, can look inside a ranking.

## What's checked as it runs
Reading the saved rankings for the algorithm, and saving its answer, aren't proved. So each time a round closes, separate code (src/audit.stet) checks that everyone has a result, that roommates listed each other, and that the count of temptations is right. Nothing is saved otherwise. The store also refuses a second open round, and a second roommate.

## What's only tested
- That the proofs' definition of stability agrees with a plain model, and the order in which the greedy pairing takes pairs.
- That each student is shown the right roommate, and who may see profiles, email addresses and join codes.
- That no other reply or refusal tells a student about a ranking, and that an open round tells officers only its length. Timing isn't tested. Whoever runs the server can read its files.
- Accounts, mail, the spreadsheet and every screen, along with races, lost replies and crashes. test/large_round.py takes 500 students through the built server.

## Stet's parts
The page uses the starter's look, data_table, sortable, dialog, menus, toasts, avatar and icons. Classmates are cards, and not a data table, because people read them as prose, though they use its pagination. The ranking sits beside them, and not in tabs, so that both are in view.

## Putting it online
Stet's pages are experimental, and `stet doc KNOWN.pages` lists their known bugs.

For a hosting service, run `stet release --verify --target x86_64-linux-gnu` and then `stet deploy docker`, which adds a Dockerfile and out/backup. Ship everything in out/, and give it these settings. `stet doc DEPLOY BACKUPS` has the rest.
- HOST=0.0.0.0 serves other machines, and PORT is 8080 by default. HOSTS lists the names that people call it by, separated by commas, such as notes.example.com or a router's nas.lan or nas.fritz.box. The server refuses any other, apart from an address or a local name such as localhost.
- STET_BEHIND_PROXY=https says that a proxy in front of it handles TLS. With no proxy, as on a local network, set it to `none`. Passwords and cookies then travel unencrypted.
- DATA is the folder that it saves in, which has to be on a disk that lasts. After the first start, set DATA_THERE=1, so that it won't start empty if that disk is missing. Back it up with `out/backup --from FOLDER --to NEW_FOLDER`, and never with cp.
- ADMIN_EMAIL and ADMIN_PASSWORD add an admin. Use an address that's yours, since its mail can reset the password. If no admin can sign in, a new address adds another.
- SMTP is the mail relay's HOST:PORT, and SMTP_LOGIN is user:password@HOST if it needs a login. MAIL_FROM is the sender's address, and SITE_URL is where a mail's links lead.
