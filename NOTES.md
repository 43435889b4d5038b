# Notes

## Open questions
- **Should students be told when no stable pairing exists?** For now only officers are. In a small round that fact gives rankings away: among three students, it tells each of them exactly where the other two ranked them.
- **What if a roommate drops out after a round has closed?** For now a result is final, and the student who is left can't join another round. The office has to place them by hand.
- **Who counts as a new student?** For now it's anyone who has the round's join code, which the office hands out.

## Rules that must always hold
Pairing
- Whenever a stable pairing exists, the published one is stable. A pairing is stable if no two students have listed each other and would both rather be together than where they are. A student would rather have anyone they listed than nobody.
- When none exists, students who listed each other are paired greedily, and the officer is told exactly how many tempted pairs remain.
- When a round closes, every student in it has one roommate or is listed as unpaired.
- Roommates have both listed each other.
- Two students who listed each other are never both left unpaired.
- Nobody gets a second roommate in a later round.
- Once a round has closed, its students, rankings and result never change.
- At most one round is open.

Who may see and do what
- **A visitor** can only create an account, sign in or reset a password.
- **A student** writes their own profile, joins or leaves the open round, and ranks classmates in it. Nobody else can write their profile or their ranking, or put them in a round.
- A student sees the profiles of the others in their round while it's open. Afterward they see only their own roommate, with an email address.
- Students never see where anybody ranked them, or whether anybody did, beyond what their own result implies.
- **A housing officer** opens, edits and closes rounds, and can take a student out of an open one. They see who has joined, their profiles, how many classmates each has ranked, and the result. They never see a ranking, or who is tempted, and they can't take part in a round.
- **An admin** is an officer who also gives out roles.
