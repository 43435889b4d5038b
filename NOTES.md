# Notes

## Open questions
- **Should students be told when no stable pairing exists?** For now only officers are. In a small round that fact gives rankings away: among three students, it tells each of them exactly where the other two ranked them. A student who is later made an officer is told it too, about their own round.
- **Should officers see how long each ranking is?** For now they do. A length can give away who is on a list, though not the order, as when a student has ranked everyone, or removes a name just after someone has left. In a very small round, the result and the count of temptations can give away the order too.
- **What if a roommate drops out after a round has closed?** For now a result is final, and the student who is left can't join another round. The office has to place them by hand.
- **Who counts as a new student?** For now it's anyone who has the round's join code, which the office hands out. One person can join with several addresses, under any names, even a classmate's or an invisible one, and only officers see the addresses. The office could instead invite each student by name (share/joining.stet).
- **Should a few students be able to cost the whole class its stable pairing?** For now they can, as the spec has it: if three rank each other in a ring, everyone is paired greedily. One person with three addresses can do that. The greedy pairing could instead be kept to the groups that have no stable one.
- **Should a student be told when they're taken out of a round?** For now they get no mail or notice, and aren't listed as unpaired. Their home page just shows that they haven't joined.
- **Should a student be told when someone that they've ranked changes their profile?** For now they aren't, so "Never smokes" can become "Smokes daily" just before the round closes.
- **Are the limits on accounts right for your campus?** For now 600 people can sign up at once from one network address, and then one every 6 seconds, which could hold up a large class on campus Wi-Fi. But any account can make 100,000 changes a day, whose kept replies can take over 200 MB of memory.

## Rules that must always hold
Pairing
- Whenever a stable pairing exists, the published one is stable. A pairing is stable if no two students have listed each other and would both rather be together than where they are. A student would rather have anyone they listed than nobody.
- When none exists, students who listed each other are paired greedily, and the officer is told exactly how many tempted pairs remain.
- When a round closes, every student in it has one roommate or is listed as unpaired.
- Roommates have both listed each other. A student can see and remove everyone that they've listed, for as long as the round is open.
- Two students who listed each other are never both left unpaired.
- Nobody gets a second roommate in a later round.
- Once a round has closed, its students, rankings and result never change.
- At most one round is open.
- Everyone in a round has a profile, and nobody ranks themselves or anyone twice.

Who may see and do what
- **A visitor** can only create an account, sign in or reset a password.
- **A student** writes their own profile, joins or leaves the open round, and ranks classmates in it. Nobody else can write their profile or their ranking, or put them in a round.
- A student sees the profiles of the others in their round while it's open. Afterward they see only their own roommate, with an email address.
- Students never see where anybody ranked them, or whether anybody did, beyond what their own result implies.
- **A housing officer** opens, edits and closes rounds, and can take a student out of an open one. They see who has joined, their profiles, how many classmates each has ranked, and the result. They never see a ranking, or who is tempted, beyond what those imply, and they can't take part in a round.
- **An admin** is an officer who also gives out roles.

## Other rules
- The due date is advice. A round stays open until an officer closes it. A new due date is refused only once that day has ended in every time zone.
- Closing is refused if the number of students, or of those who have ranked someone, has changed since the officer looked. There's no preview of the result.
- The greedy pairing takes the pair with the lowest sum of ranks first, and of two that tie, the more even one. Any other tie goes to the pair with the lowest account id, and then by that student's ranking. It doesn't look for the fewest temptations, or the most pairs.
- A ranking has no ties and no limit on its length. Each change to it is saved at once, and it doesn't carry over to a later round.
- A student who leaves or is taken out loses their own ranking. The others' rankings keep their name, marked as having left, and can have it removed. It counts again if they rejoin. The count that officers see still includes them, or it would show who had listed them.
- Disabling a student, or making them an officer, takes them out of the open round, even if they join at the same moment.
- Replacing the join code stops the old one, and leaves those who have joined. Case, spaces and dashes in a code don't matter.
- A search looks in names, subjects and what students wrote, and ignores case, accents and the spaces around it.
- Classmates are listed by how many habits they share with the reader, and then by name. Habits play no part in the pairing.
- A profile can be edited at any time, even after the round has closed.
- Everyone in a round is mailed when it closes. The mail doesn't give the result.
