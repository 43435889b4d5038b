# Notes

## Open questions
- **Should "Add" go by the answers on the screen, as "Keep" does?** For now it goes by the classmate's habits when it's saved, so a change in the moment before that isn't marked.

## Rules that must always hold
Pairing
- Whenever a stable pairing exists, the published one is stable. A pairing is stable if no two students have listed each other and would both rather be together than where they are. A student would rather have anyone they listed than nobody.
- When none exists, the whole round is paired greedily, however few students are the cause, and the officer is told exactly how many tempted pairs remain.
- When a round closes, every student in it has one roommate or is listed as unpaired.
- Roommates have both listed each other. A student can see and remove everyone that they've listed, for as long as the round is open.
- Two students who listed each other are never both left unpaired.
- Nobody has two roommates at once.
- A pair is ended for both or for neither, and only by an officer. That can't be undone.
- Once a round has closed, its students, its rankings, who was paired, its counts and its verdict never change, even when a pair is ended.
- At most one round is open.
- Everyone in a round has a profile, and nobody ranks themselves or anyone twice.

Who may see and do what
- **A visitor** can only create an account, sign in or reset a password.
- **A student** writes their own profile, joins or leaves the open round, and ranks classmates in it. Nobody else can write their profile or their ranking, or put them in a round.
- A student sees the profiles of the others in their round while it's open. Afterward they see only their own roommate, with an email address, until the pair is ended.
- Students never see where anybody ranked them, or whether anybody did, beyond what their own result implies.
- Nobody but a ranking's own student can learn anything from its marks, or from their pressing "Keep".
- Only officers learn that no stable pairing exists. That includes an officer who was a student in that round.
- **A housing officer** opens, edits and closes rounds, and can take a student out of an open one, or end a pair in a closed one. They see who has joined, their profiles, how many classmates each has ranked, and the result. They never see a ranking, or who is tempted, beyond what those imply, and they can't take part in a round.
- **An admin** is an officer who also gives out roles.

## Other rules
- The due date is advice. A round stays open until an officer closes it. A new due date is refused only once that day has ended in every time zone.
- Closing is refused if the number of students, or of those who have ranked someone, has changed since the officer looked. There's no preview of the result.
- The greedy pairing takes the pair with the lowest sum of ranks first, and of two that tie, the more even one. Any other tie goes to the pair with the lowest account id, and then by that student's ranking. It doesn't look for the fewest temptations, or the most pairs.
- A ranking has no ties and no limit on its length. Each change to it is saved at once, and it doesn't carry over to a later round.
- A student who leaves or is taken out loses their own ranking. The others' rankings keep their name, marked as having left, and can have it removed. It counts again if they rejoin. The count that officers see still includes them, or it would show who had listed them.
- Disabling a student, or making them an officer, takes them out of the open round, even if they join at the same moment.
- Anyone with the join code may join, under any name, unless they have a roommate or are an officer.
- Replacing the join code stops the old one, and leaves those who have joined. Case, spaces and dashes in a code don't matter.
- A search looks in names, subjects and what students wrote, and ignores case, accents and the spaces around it.
- Classmates are listed by how many habits they share with the reader, and then by name. Habits play no part in the pairing.
- A profile can be edited at any time, even after the round has closed.
- Everyone in a round is mailed when it closes. The mail doesn't give the result.
- When a pair is ended, both students get one mail, which names no roommate, even if one has been disabled or made an officer. Ending it again changes nothing and sends nothing, even if the two have been paired again since. Disabling a student doesn't end their pair.
- A student whose pair was ended may join any open round. The closed round lists the pair as "Ended", and its spreadsheet gives both the result "ended", with no roommate.
- A student gets one mail each time that they're taken out, may rejoin with the code, and isn't counted as unpaired. There's no such mail or notice for one who leaves, is disabled, is made an officer or wasn't in the round.
- A home page shows only the latest notice about being unpaired, ended or taken out, with its round, and none while the student is in a round. The last two go for good when the student next joins one. The first shows again if they leave, for as long as it's their latest result.
- A ranking marks each classmate whose habits differ from when they were added, with the old and new answers, and the home page counts the marks. "Keep" accepts the answers that were on the screen, and later changes are compared with those. Removing a classmate and adding them again starts afresh.
- There's no mark on someone who has left, until they rejoin, or on anyone who was listed before there were marks. A mark sends no mail, and plays no part in the pairing.
