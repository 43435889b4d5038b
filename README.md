# Roommates

This is a web app in which a housing office pairs new students as roommates. Each student writes a profile of their habits, joins a round, and privately ranks the classmates that they could live with. When an officer closes the round, the app pairs them, and each student sees their own roommate.

It uses Irving's stable roommates algorithm to find a pairing with no *temptation*, which is two students who ranked each other and would both rather be together. Such a pairing is *stable*. If there isn't one, the app pairs students greedily, and tells the officer how many temptations remain.

## Try it
You need Stet and a browser. Start the server from this folder, and wait until it prints `ready`:

    ADMIN_EMAIL=office@example.com ADMIN_PASSWORD=choose-a-long-one stet run

1. Open http://127.0.0.1:8080, and sign in with that address and password.
2. Name the round `Fall`, choose any date to come, and press **Open round**. Note the join code, and sign out.
3. Press **Create an account**. Enter `ann@example.com`, the name `Ann` and the password `another-long-one`, and press **Join**. The terminal prints her mail, which has a code. Enter that, and press **Join** again.
4. Press **Write your profile**, fill it in, and press **Save profile**. Enter the join code, press **Join the round**, and sign out.
5. Repeat steps 3 and 4 for `bo@example.com`, named `Bo`. Before he signs out, press **Rank your classmates**, and then **Add** on Ann's card.
6. Sign in as Ann, add Bo in the same way, and sign out.
7. Sign in as the office, and open Fall. Press **Close the round** and then **Close and pair**, and sign out.
8. Sign in as Ann, whose page says "Your roommate is Bo". Bo's says "Your roommate is Ann".

Ctrl-C stops the server. It saves everything in data/, so delete that folder to start over.

## What else it does
A student can turn on a *backup*, which says that if their ranking finds nobody, they'll live with anyone left over whose habits they've ticked and whom they haven't excluded. A student has *listed* everyone whom they ranked, or whom their backup covers. Their ranking also marks any classmate whose habits have changed.

An officer can download a result as a spreadsheet, take a student out of an open round, or end a pair. Those two are then *former roommates*. Anyone without a roommate can join the next round. Admins invite officers on the People screen. [NOTES.md](NOTES.md) has the exact rules.

## What's proved
The proofs are about what the server saves and sends, and not about the screens. They trust Stet's store and its sign-in, and say nothing of a call that crashes. They mostly say what happens if a request is accepted, and not that it will be.

**A round's result is right** (src/stability.stet and src/closing.stet).
- Whenever the rankings alone allow a stable pairing, the published one is stable. The count of temptations is exact.
- Every student has one roommate or is unpaired. Roommates have both listed each other, and no two who listed each other are both unpaired.
- A backup never gives a student a former roommate, and never changes a pair that the rankings alone would make.

**Every change keeps the store's rules** (src/rules.stet and src/soundness.stet).
- Nobody writes someone else's profile, ranking or backup, or puts them in a round. An officer or a disabled student can't join one.
- Only an officer opens, edits or closes a round, takes someone else out, or ends a pair. A pair ends for both students, and nothing else about a closed round changes.
- A student joins a round with just the exclusions that their latest closed round ended with.
- At most one round is open, nobody has two roommates at once, and nobody gets a roommate whom they're excluding. These hold from a new server on, and nothing checks that an earlier release's data met them.

**People are sent what was saved** (the claims on each query and mutation).
- A student is sent their whole ranking in order, with the right marks. Adding, moving, removing or excluding a classmate leaves the others in their order. While the round is open, removing a classmate is never refused, and nor is excluding one who is in it.
- A student's result is their own latest one, and they're sent any notice that the office ended their pair or took them out. An officer's roster has each student once, with their roommate.

**Rankings are private,** along with their marks, backups and exclusions (src/privacy.stet).
- Other people's rankings make no difference to what a student is told as they read the site, save a profile, join, leave or change their own ranking.
- Only the rankings' lengths, and whose backup is on, make a difference to what an officer is told as they read or edit rounds, take a student out, end a pair, change a role or disable someone.
- These leave out what a published result implies, the mail that an officer's action sends, and any call that the store's own rules refuse. The compiler also limits which functions can read a ranking, and src/main.stet lists them.

As a round closes, src/audit.stet checks its pairs and its counts again, and nothing is saved if they're wrong. That only staff can set someone else's name is checked at every change, and isn't proved.

## What's only tested
- Accounts, invitations, join codes, mail, the spreadsheet and every screen are only tested. Those tests include races, lost replies and crashes.
- So is the rest of privacy: who sees profiles, addresses, join codes and former roommates, and that closing gives away no more than the result. Timing isn't tested, and whoever runs the server can read its files.
- So are the order in which the greedy pairing and backups take pairs, the other counts, that every classmate gets a card, that a profile and ticks are saved as entered, and that valid requests are accepted. src/routes.tests compares the server with a plain model.
- The scripts in test/ take up to 2,000 students through the built server, where closing has to take under five seconds. slow/upgrade.py opens three earlier releases' data and waiting mail, and has to be run by hand.

Run `stet prove` for the proofs, and `stet test --scripts` for the tests, which need Node 22.15 or later, Python 3 and Chromium. [AGENTS.md](AGENTS.md) is a guide to the code.

## Putting it online
Run `stet release`, adding `--target x86_64-linux-gnu` if it's for a Linux machine other than yours. Ship everything in out/, and start out/main with the settings below. Stet's web pages are still experimental.
- HOST=0.0.0.0 serves other machines, and PORT is 8080 by default. HOSTS lists the names that people call it by, separated by commas. The server refuses any other, apart from an address or a local name such as localhost.
- STET_BEHIND_PROXY=https says that a proxy in front of it handles TLS. With no proxy, set it to `none`. Passwords and cookies then travel unencrypted.
- DATA is the folder that it saves in, which has to be on a disk that lasts. After the first start, set DATA_THERE=1, so that it won't start empty if that disk is missing.
- ADMIN_EMAIL and ADMIN_PASSWORD add an admin. Use an address that's yours, since its mail can reset the password. If no admin can sign in, a new address adds another.
- SMTP is the mail relay's HOST:PORT, and SMTP_LOGIN is user:password@HOST if it needs a login. MAIL_FROM is the sender's address, and SITE_URL is where a mail's links lead. If SMTP, MAIL_FROM or SITE_URL is missing, nobody can create an account, and mail waits.

To back it up, stop the server and copy the DATA folder. Never copy that while it's running. If your Stet has its extra tools, `stet release --verify` verifies the build, and `stet deploy docker` then adds a Dockerfile and `out/backup --from FOLDER --to NEW_FOLDER`, which can copy a running server's data.

A mail about a result, an ended pair or being taken out is tried at least hourly for four days, whatever the relay says and across restarts, and it holds up no other. The waits double from 30 seconds to ten minutes, and the log says when it's given up. A code, an invitation or a reset link is given up at once if the relay seems to refuse its address, so it has to be asked for again. A mail can arrive twice if the server is killed just as it's sent.

It has these limits. The first two can hold up a large class on campus Wi-Fi.
- From one network address, 600 people can sign up at once, and then one every 6 seconds.
- From one network address, 60 password resets can be asked for in an hour.
- Each account can make 100,000 changes a day. Their replies are kept, and that many can take over 200 MB of memory.
- A relay that keeps refusing gets about four tries a second, so the hourly try holds for up to about 14,000 waiting mails, or fewer if it's slow to refuse.

## Stet's parts
The page uses the starter's look, data_table, sortable, dialog, menus, toasts, avatar and icons. Classmates are cards and not a data table, because people read them as prose. The ranking sits beside them and not in tabs, so that both are in view. A backup's ticks are checkboxes and not a MultiSelect, so that every answer is in view.
