# Notes

## Open questions
None.

## Rules that must always hold
Pairing
- A student has *listed* everyone whom they ranked, whatever their habits, or whom their backup covers. While it's on, a backup *covers* each classmate whose six answers are all ticked, who isn't a former roommate, and whom the student has neither ranked nor excluded. Habits count as they are at closing.
- Closing first pairs by the rankings alone, and then pairs those left over who have listed each other. A backup never changes a pair that the rankings alone would make.
- Whenever the rankings alone allow a stable pairing, the published one is stable. A pairing is stable if it has no temptation, which is two students who ranked each other and would both rather be together than where they are. A student would rather have anyone they ranked than nobody, or than a roommate whom they didn't rank.
- When they allow none, the first step is greedy for the whole round, however few students are the cause. The officer is told exactly how many temptations remain after both steps, and that the pairing is stable if there are none.
- When a round closes, every student in it has one roommate or is listed as unpaired, and no two who listed each other are both unpaired. Nobody has two roommates at once.
- Roommates have both listed each other, and nobody gets a roommate whom they excluded. A student can see everyone that they've listed, and remove or exclude them, for as long as the round is open.
- A student joins a round with just the exclusions that their latest closed round ended with, whichever release closed it. That's the last round that they were still in as it closed, so leaving or being taken out discards the open round's changes. Nothing else of a ranking or a backup carries over.
- A pair is ended for both or for neither, and only by an officer. That can't be undone.
- Two students whose pair was ended, on whichever release, are *former roommates* in every later round. Nothing else makes them so, nothing clears it, and a student may have several. It isn't an exclusion, so either can still rank or exclude the other, but they're paired again only if both rank each other. Each sees it on the other's card, beside any rank or exclusion and even with their backup off. Only they and the office can tell.
- Once a round has closed, its students, its rankings and backups, who was paired, its counts and its verdict never change, even when a pair is ended.
- At most one round is open.
- Everyone in a round has a profile, and nobody ranks themselves, anyone twice, or anyone whom they're excluding.

Who may see and do what
- **A visitor** can only create an account, sign in or reset a password.
- **A student** writes their own profile, joins or leaves the open round, and ranks classmates in it. Nobody else can write their profile, their ranking, their backup or its exclusions, or put them in a round.
- A student sees the profiles of the others in their round while it's open. Afterward they see only their own roommate, with an email address, until the pair is ended.
- Beyond what their own result implies, students never see whether or where anybody ranked them, and learn nothing of a classmate's backup or exclusions, even those that were carried over.
- Nobody but a ranking's own student can learn anything from its marks, or from their pressing "Keep".
- Nobody is told which step made a pair. Officers are told how many pairs the second made. The result can still imply it, as when a student gets someone whom they didn't rank.
- Only officers learn that the rankings allow no stable pairing. That includes an officer who was a student in that round.
- **A housing officer** opens, edits and closes rounds, and can take a student out of an open one, or end a pair in a closed one. They see who has joined, their profiles, how many classmates each has ranked, whose backup is on, and the result. Beyond what those imply, they never see a ranking, a backup's ticks, exclusions or who is tempted. They can't take part in a round.
- **An admin** is an officer who also gives out roles.
- Disabling or demoting an admin withdraws every unaccepted invitation to be an officer or admin, whoever sent it, and a question says so first. That includes an admin who is already disabled, but not one who is only invited. Those people can be invited again, and students' invitations stay.

## Other rules
Rounds
- The due date is advice. A round stays open until an officer closes it. A new due date is refused only once that day has ended in every time zone.
- Anyone with the join code may join, under any name, unless they have a roommate or are an officer. Asking to join while they're in the round changes nothing.
- Replacing the join code stops the old one, and leaves those who have joined. Case, spaces and dashes in a code don't matter.
- A student who leaves or is taken out loses their own ranking and backup, and isn't counted as unpaired. The others' rankings keep their name, marked as having left, and can have it removed. It counts again if they rejoin. The count that officers see still includes them, or it would show who had ranked them.
- Disabling a student, or making them an officer, takes them out of the open round, even if they join at the same moment.
- Closing is refused if the number of students, of those who have ranked someone, or of those whose backup is on has changed since the officer looked. There's no preview of the result.
- The greedy pairing takes the pair with the lowest sum of ranks first, and of two that tie, the more even one. Any other tie goes to the pair with the lowest account id, and then by that student's ranking. It doesn't look for the fewest temptations, or the most pairs.
- The second step first takes pairs in which one ranked the other, best place first, counting only classmates who are still in the round. Then it takes the rest. In both groups, ties go to more shared habits, then to the pair with the lowest account id, and then to the lower other id. Habits play no part in the first step.

Profiles, rankings and backups
- A profile can be edited at any time, even after the round has closed.
- Classmates are shown by how many habits they share with the reader, and then by name. A search looks in names, subjects and what students wrote, and ignores case, accents and the spaces around it.
- A ranking has no ties and no limit on its length. Each change to it is saved at once.
- A ranking marks each classmate whose habits differ from when they were added, with the old and new answers, and the home page counts the marks. "Add" goes by the habits when it's saved. "Keep" accepts the answers that were on the screen, and later changes are compared with those. Removing a classmate and adding them again starts afresh.
- There's no mark on someone who has left, until they rejoin, or on anyone who was ranked before there were marks. A mark sends no mail and plays no part in the pairing, so a change just before closing can be missed.
- A backup starts off, with every answer ticked. The ticks are saved together, and a habit with no tick is refused. Ticks and exclusions can be changed while it's off, and turning it off keeps them.
- Warnings that students won't be paired leave out those whose backup is on, even if it covers nobody.
- Excluding a classmate takes them off the ranking, and ranking them lifts the exclusion. Undoing an exclusion doesn't put them back on the ranking, and removing someone from a ranking doesn't exclude them.
- An exclusion outlasts the classmate's leaving and rejoining. Someone who has left can be excluded only from the ranking. Anyone who is excluded and isn't in the round is shown by name alone, where it can be undone. The words are the same whether they left or never joined.

Ended pairs and dropouts
- Before an officer ends a pair, they're told what it will mean for later rounds. Both students may then join any open round. The closed round shows the pair as "Ended", and its spreadsheet gives both the result "ended", with no roommate.
- Disabling a student doesn't end their pair. So before one who has a roommate is disabled, or made an officer or admin, a question names the roommate and the round, and says that the roommate can't join another round until the pair is ended there.
- A closed round's table of roommates marks whoever is disabled now, as student and as roommate, even in a pair that has ended. The spreadsheet doesn't.

Mail and notices
- Everyone in a round is mailed when it closes. The mail doesn't give the result.
- When a pair is ended, both students get one mail, which names no roommate, even if one has been disabled or made an officer. Ending it again changes nothing and sends nothing, even if the two have been paired again since.
- A student gets one mail each time that they're taken out, and may rejoin with the code. There's no such mail or notice for one who leaves, is disabled, is made an officer or wasn't in the round.
- While the relay can't be reached, or turns the server away before hearing of any mail, a few tries stand for all the mail that's waiting.
- A home page shows only the latest notice about being unpaired, ended or taken out, with its round, and none while the student is in a round. The last two go for good when the student next joins one. The first shows again if they leave, for as long as it's their latest result.

The office's tables
- A name breaks only between words or after a hyphen, unless a word has over 20 letters. Addresses may wrap anywhere. From 1,024 pixels up, "End pair" is in view without scrolling sideways.
