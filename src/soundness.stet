// What's true of all the saved rows at once. A new server starts out this way, and State.rules has
// every change prove that it stays so. None of this runs.
//
// One student's bad row could otherwise keep a round from ever closing.
part of state

// Some of these facts are kept only if others held too.
spec fn rows_stay_sound(before: State, after: State) -> Bool {
  had_sound_rounds = before.has_one_open_round_at_most() and before.entries_are_whole()
  had_sound_pairs = had_sound_rounds and before.pairs_are_whole() and before.pairs_nobody_twice()
  (if before.has_one_open_round_at_most() { after.has_one_open_round_at_most() })
    and (if before.entries_are_whole() { after.entries_are_whole() })
    and (if before.rankings_are_well_formed() { after.rankings_are_well_formed() })
    and (if before.ranks_nobody_excluded() { after.ranks_nobody_excluded() })
    and (if before.pairs_are_whole() { after.pairs_are_whole() })
    and (if had_sound_rounds and before.pairs_nobody_twice() { after.pairs_nobody_twice() })
    and (if had_sound_pairs and before.notices_are_current() { after.notices_are_current() })
}

spec fn State.has_one_open_round_at_most(self) -> Bool {
  every number: Int {
    if @rounds.row(number) is some(round) {
      number <= @rounds.size() and (round.outcome is not none or number == @rounds.size())
    }
  }
}

// Each entry is for a round that exists, and a student who has a profile.
spec fn State.entries_are_whole(self) -> Bool {
  every key: (Int, Text) {
    if @entries.row(key) is not none {
      @rounds.row(key.0) is not none and @students.row(key.1) is not none
    }
  }
}

// Nobody ranks themselves, or anyone twice.
spec fn State.rankings_are_well_formed(self) -> Bool {
  every key: (Int, Text) {
    ranking = stability.class_of(self, key.0).ranking_of(key.1)
    not ranking.has(key.1) and ranking.all_distinct(id => id)
  }
}

spec fn State.ranks_nobody_excluded(self) -> Bool {
  every key: (Int, Text) {
    if @rankings.row(key) is some(stored)
        and stored.read(private_rows.read_as(key.1)) is some(ranking) {
      ranking.has_nobody_excluded()
    }
  }
}

pub spec fn Ranking.has_nobody_excluded(self) -> Bool {
  every id in @best_first { not @backup.excluded.has(id) }
}

// Each result is from a closed round, and two roommates agree on whether their pair has ended.
spec fn State.pairs_are_whole(self) -> Bool {
  every key: (Int, Text) {
    if @placements.row(key) is some(placement) {
      @rounds.row(key.0)?.outcome is not none
        and if placement.roommate is some(other) {
          @placements.row((key.0, other)) is some(theirs)
            and theirs.roommate == key.1
            and theirs.is_ended == placement.is_ended
        }
    }
  }
}

pub spec fn State.is_still_paired(self, number: Int, student: Text) -> Bool {
  @placements.row((number, student)) is some(placement)
    and placement.roommate is not none
    and not placement.is_ended
}

// Whoever has a roommate has no other pair that hasn't ended, and is in no round that's still open.
spec fn State.pairs_nobody_twice(self) -> Bool {
  every student: Text {
    every paired_in: Int {
      every other: Int {
        if @is_still_paired(paired_in, student) {
          (other == paired_in or not @is_still_paired(other, student))
            and (@entries.row((other, student)) is none or @rounds.row(other)?.outcome is not none)
        }
      }
    }
  }
}

// Whoever has a notice has no roommate, and is in no round that's still open.
spec fn State.notices_are_current(self) -> Bool {
  every student: Text {
    every number: Int {
      if @notices.row(student) is not none {
        not @is_still_paired(number, student)
          and (@entries.row((number, student)) is none or @rounds.row(number)?.outcome is not none)
      }
    }
  }
}

pub proof fn nobody_gets_whom_they_excluded(
  db: State,
  round: Int,
  temptations: Size,
  student: Text,
) {
  require db.ranks_nobody_excluded() and db.entries.row((round, student)) is not none
  require stability.class_of(db, round).is_right_result(db.placements, temptations)
  claim if db.placements.row((round, student))?.roommate is some(roommate) {
    not stability.class_of(db, round).has_excluded(student, roommate)
  }
}

// A backup never gives a student a former roommate, from either of their sides.
pub proof fn former_roommates_must_both_rank(
  db: State,
  round: Int,
  temptations: Size,
  earlier: Int,
  student: Text,
  former: Text,
) {
  require db.pairs_are_whole() and db.entries.row((round, student)) is not none
  require stability.class_of(db, round).is_right_result(db.placements, temptations)
  require earlier < round
  require db.placements.row((earlier, student)) == Placement { roommate: former, is_ended: true }
  claim if db.placements.row((round, student))?.roommate == former {
    stability.class_of(db, round).ranking_of(student).has(former)
      and stability.class_of(db, round).ranking_of(former).has(student)
  }
}

pub proof fn a_new_server_is_sound() {
  claim State {}.has_one_open_round_at_most()
  claim State {}.entries_are_whole()
  claim State {}.rankings_are_well_formed()
  claim State {}.ranks_nobody_excluded()
  claim State {}.pairs_are_whole()
  claim State {}.pairs_nobody_twice()
  claim State {}.notices_are_current()
}
