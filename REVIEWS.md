# Reviews

## 2027-01-08, at a839b5b
I found two bugs, one in the mail and one in a table's layout. I found no wrong pairing, and no leak of a ranking.

### Bugs
**1. Students are never mailed if the relay reports its sending limit as a plain 550.**
- Input: close a round of 41. The relay takes 10 mails, and then answers each recipient with `550 Domain example.edu has exceeded the max emails per hour (10/10) allowed.` End one pair. Then let the relay take mail again, and restart the server.
- Right answer: 41 result mails and 2 about the ended pair. NOTES.md says that everyone is mailed at closing, and both students when their pair is ended. Closing mails the whole class at once, so that's when a limit is met.
- What it did: 13 minutes later, 31 students had no result mail, and neither of the pair had theirs. The log says "gave up … after 1 tries", and names no student. No screen tells the office, or lets it send them again. The home pages are then all that tells these students. With the limit worded as `550 5.4.5 …` or `451 4.7.1 …`, all 43 came within 5 minutes.

**2. A closed round's table of roommates breaks students' names into scraps.**
- Input: pair "Alexandra Papadopoulos", "María Fernanda Rodríguez García", "Christopher Williams" and "Li Wei", with addresses such as alexandra.papadopoulos@students.example.edu. Open the closed round as an officer, in Chromium.
- Right answer: names that can be read, as they are in the Roommate column. This is where an officer finds a pair to end.
- What it did: in a window 1,024 pixels wide, the Student column has two to four letters a line ("Ale / xa / ndr / a / Pa / pa / do / po / ulo / s"), rows are up to 13 lines tall, and "End pair" is off to the right. From 1,280 to 1,920 it has "Alexandr / a / Papadop / oulos". One student's long name squeezes the column for everyone. At 768 and 390 the names are whole.

### For the owner to decide
I saw each of these. They follow NOTES.md, and most follow a ticket, but they could hurt a student.
1. **Former roommates who both rank each other are paired again.** Ann and Bo got each other, though Cy and Di had backups on too. The ticket says that closing passes over former roommates, and SPEC.md's stability says that it can't here. This is the open question in NOTES.md.
2. **An exclusion is forgotten in the next round.** Ann excludes Cy in Fall, and is unpaired. Both turn on a backup in Spring, and Ann gets Cy.
3. **The officer isn't warned of a backup that covers nobody.** With two former roommates alone in a round, "Close the round?" says nothing of anyone being unpaired, and both are.
4. **A student who is disabled by mistake, and enabled again, isn't told that they're out.** Ann and Bo had ranked each other. After closing, Ann had no result, notice or mail.
5. **A change of habits just before closing isn't caught.** Ann ranks Bo, who "Never smokes", and her backup ticks only that. He changes to "Smokes daily" after the officer has looked. Closing goes through, and she gets him.
6. **Backups can allow a stable pairing that closing doesn't find.** Ann ranks Di, Bo, Cy. Bo ranks Di, Cy, Ann. Cy ranks Di, Ann, Bo. Di's backup covers only Ann. Ann gets Bo, two are unpaired, and 1 temptation remains, so the report says that no stable pairing exists. Ann with Di and Bo with Cy would house all four, with no temptation.
7. **Three students can break up other people's pair.** Ann ranks X, Y, Bo, Cy. Bo ranks Ann, Di. Cy ranks Ann, and Di ranks Bo. Ann gets Bo. But if X, Y and Z rank each other in a ring, Ann gets Cy and Bo gets Di.

### What else I tried
All of it was on the built server, with a mail relay of my own, and went as it should.
- 320 random rounds of up to 8 students, with ended pairs, ticks, exclusions, leavers and kills, against a model that I wrote from NOTES.md. The pairs, counts and cards all agreed.
- 3,000 students with the longest profiles, and 300 who each rank everyone. Each closed in under 0.1 s, and everyone was mailed. With 1,000 ranking screens simulated in a class of 2,000, a click took at most 0.13 s, and a real tab was at most 4 s behind.
- A visitor, a stranger and a student on calls that aren't theirs. An officer re-inviting an admin, and invited, disabled or existing addresses signing up. Four officers closing a round, or ending a pair, at once.
- Whether a classmate's live updates show a "Keep", or being taken off a ranking. They don't. I didn't look for leaks by timing.
- Names and searches with accents, other scripts, markup, formulas and line breaks, odd addresses, the spreadsheet, and extreme dates and page numbers.
- In Chromium: double clicks, dragging, a roster that changes under an open question, ticks from two devices, a phone's width, and clicks while the server is down.
- Data from the release before pairs could be ended (23278d6). A data file cut short, which is refused after a clean stop, and logged after a kill.

## 2027-01-08, at dfa8d3c
I looked where the review above didn't, and found no new bug. The code is the same, so its two bugs are still open.

### For the owner to decide
I saw each of these. None breaks a rule in NOTES.md, but they could hurt a student.
1. **A student can avoid being excluded, by staying out until just before closing.** Ann and Bo have backups on. Cy leaves, so Ann has no card for him, and a call to exclude him is refused. He rejoins and ranks her, and the round closes. Ann gets Cy, and Bo is unpaired. Nothing mails her that he's back.
2. **A second account gets past an exclusion and an ended pair.** The office ends Ann and Bo's pair, and she excludes him in the next round. He signs up again, with "+2" added to his address, and both turn on a backup. She gets him again.
3. **Two classmates with one name can't be told apart.** Someone joins as "Bo Chen", and copies Bo's profile. Their two cards are identical, and a ranking shows only the name. Ann adds the wrong one and gets him, and the real Bo, who ranked her, is unpaired. Only the office sees their addresses, and no screen can change a name.
4. **Removing a classmate whose habits have changed can leave them covered.** Ann ranks Bo, who ranks her, and her backup is on with everything ticked. He changes to "Smokes daily". His row in her ranking offers only "Keep" and ×. She presses ×, and still gets him. Her backup's count goes up by one, and "Exclude" is only on his card.
5. **Disabling a student who has dropped out leaves their roommate stuck.** Ann's home page still introduces Bo, and the next round refuses her with "You already have a roommate." The round's table and spreadsheet show an ordinary pair. "Disable Bo?" doesn't say that he has a roommate, or that the pair has to be ended too.
6. **Only 60 password resets can be asked for at once from one network address.** The 61st student was told "There have been too many attempts." The closing mail asks a whole class to sign in, perhaps on campus Wi-Fi. It's the library's limit, of 60 an hour, and README.md's list of limits leaves it out.
7. **A disabled admin's invitations still work.** An admin invites a second address as an admin, and is then disabled. The link still makes an admin, who can demote the one who disabled them.

### What I tried
All of it was on the built server, with a mail relay of my own, and went as it should.
- Leaks: a student's calls took the same time, within the noise, whether 20 classmates had ranked them or none had. That's a rough test, of about 600 calls each. Live updates gave nothing away for another's id, an officer's query, or the hash of a classmate's ranking. Nor did reusing another's request key. Requests marked as from another site were refused.
- Accounts: signing up, resetting and changing a password in Chromium, withdrawn and disabled invitations, and a session that ends under an open dialog. Another student signing in at that screen, and Back after signing out. Being promoted, demoted or disabled with a screen open. 150 students on one address, who each mistype their password twice.
- Mail to 200 students, with a relay that's slow, is down for 90 s, greylists, or has full mailboxes among good ones. Also a shutdown while sending, and a mail setting that's missing at closing. Every mailbox that would take its mail got just one, within 6 minutes.
- Screens: the keyboard, touch, a slow network, dragging in a list that scrolls, and a ranking of 998, where a click took about 0.1 s. A profile and a round edited from two places, due dates in four time zones, and the tables' searches. Twenty names with scripts, control characters or reversed text, in pages that the server draws.
- Closing when the data file can't grow, which is refused, mails nobody, and works after a restart. On the release build: a second copy of the server, a linked or missing data folder, the settings for a proxy, and a student's address as ADMIN_EMAIL.

I couldn't try `out/backup`, the Dockerfile or `--verify`, since this copy of Stet lacks the tools for them. I didn't try a relay with TLS or a login, or any browser but Chromium.
