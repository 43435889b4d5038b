// The rules of a round's result, in terms of the saved rows. None of this runs.
//
// It shares no definition with pairing/ or audit.stet, so that a slip there can't change it too.
part stability_proof

import server/private_rows { Private }
import server/store
import ../share/habits { Level }
import ../share/ticks { Answers }
import ./state { Backup, Entry, Placement, PlacementIndexes, Ranking, State, Student }

pub type Placements = store.Table<(Int, Text), Placement, store.InMemory, PlacementIndexes>

// One round's students, with their habits, rankings and backups. Only the results of earlier rounds
// are read from `history`.
pub data Class {
  round: Int,
  students: store.Table<Text, Student>,
  entries: store.Table<(Int, Text), Entry>,
  rankings: store.Table<(Int, Text), Private<Ranking>>,
  history: Placements,
}

pub spec fn class_of(db: State, round: Int) -> Class {
  Class {
    round,
    students: db.students,
    entries: db.entries,
    rankings: db.saved_rankings(),
    history: db.placements,
  }
}

// Whether `placements` is a result that the round may close with.
pub spec fn Class.is_right_result(self, placements: Placements, temptations: Size) -> Bool {
  opaque

  rankings_allow_stable = any others: Placements {
    @is_pairing_by_rankings(others) and @tempts_nobody(others)
  }

  @is_pairing(placements)
    and @wastes_no_pair(placements)
    and (@tempts_nobody(placements) or not rankings_allow_stable)
    and (temptations == 0) == @tempts_nobody(placements)
    and any pairs: List<(Text, Text)> {
      pairs.size == temptations and @are_all_tempted(placements, pairs)
    }
}

// Everyone has one roommate or is unpaired, and roommates have both listed each other.
spec fn Class.is_pairing(self, placements: Placements) -> Bool {
  every student: Text {
    if @is_in(student) {
      placements.row((@round, student)) is some(placement)
        and if placement.roommate is some(roommate) {
          @are_mutual(student, roommate) and @roommate_of(placements, roommate) == student
        }
    }
  }
}

spec fn Class.is_pairing_by_rankings(self, placements: Placements) -> Bool {
  @is_pairing(placements) and every student: Text {
    if @is_in(student) and @roommate_of(placements, student) is some(roommate) {
      @ranking_of(student).has(roommate)
    }
  }
}

spec fn Class.wastes_no_pair(self, placements: Placements) -> Bool {
  every one: Text {
    every other: Text {
      if @are_mutual(one, other) {
        @roommate_of(placements, one) is not none or @roommate_of(placements, other) is not none
      }
    }
  }
}

spec fn Class.tempts_nobody(self, placements: Placements) -> Bool {
  every one: Text {
    every other: Text { not @are_tempted(placements, one, other) }
  }
}

// `pairs` has each two students who are tempted just once, one way round or the other.
spec fn Class.are_all_tempted(self, placements: Placements, pairs: [(Text, Text)]) -> Bool {
  pairs.all_distinct(pair => pair)
    and (every (one, other) in pairs {
      @are_tempted(placements, one, other) and not pairs.has((other, one))
    })
    and every one: Text {
      every other: Text {
        if @are_tempted(placements, one, other) {
          pairs.has((one, other)) or pairs.has((other, one))
        }
      }
    }
}

spec fn Class.are_tempted(self, placements: Placements, one: Text, other: Text) -> Bool {
  @are_mutual(one, other)
    and would_rather(@ranking_of(one), other, @roommate_of(placements, one))
    and would_rather(@ranking_of(other), one, @roommate_of(placements, other))
}

// A student would rather have anyone that they ranked than nobody, or than someone they didn't.
spec fn would_rather(ranking: [Text], other: Text, roommate: Text?) -> Bool {
  place = ranking.find(other) else return false
  current = roommate else return true
  place < (ranking.find(current) else ranking.size)
}

spec fn Class.are_mutual(self, one: Text, other: Text) -> Bool {
  one != other
    and @is_in(one)
    and @is_in(other)
    and @has_listed(one, other)
    and @has_listed(other, one)
}

spec fn Class.has_listed(self, student: Text, other: Text) -> Bool {
  @ranking_of(student).has(other) or @covers(student, other)
}

pub spec fn Class.covers(self, student: Text, other: Text) -> Bool {
  backup = @backup_of(student)
  theirs = @students.row(other)?.profile.habits else return false
  backup.is_on
    and other != student
    and @is_in(other)
    and not @ranking_of(student).has(other)
    and not backup.excluded.has(other)
    and not @is_former_roommate(student, other)
    and is_ticked(backup.ticks.sleep, theirs.sleep)
    and is_ticked(backup.ticks.tidiness, theirs.tidiness)
    and is_ticked(backup.ticks.noise, theirs.noise)
    and is_ticked(backup.ticks.guests, theirs.guests)
    and is_ticked(backup.ticks.warmth, theirs.warmth)
    and is_ticked(backup.ticks.smoking, theirs.smoking)
}

pub spec fn Class.is_former_roommate(self, student: Text, other: Text) -> Bool {
  any earlier: Int {
    earlier < @round
      and @history.row((earlier, student)) is some(placement)
      and placement.is_ended
      and placement.roommate == other
  }
}

// Whether `placements` has the same results for the rounds before this one.
pub spec fn Class.has_history_of(self, placements: Placements) -> Bool {
  every key: (Int, Text) {
    key.0 >= @round or identical(placements.row(key), @history.row(key))
  }
}

spec fn is_ticked(answers: Answers, level: Level) -> Bool {
  (level is :low and answers.low)
    or (level is :middle and answers.middle)
    or (level is :high and answers.high)
}

pub spec fn Class.is_in(self, student: Text) -> Bool { @entries.row((@round, student)) is not none }

pub spec fn Class.ranking_of(self, student: Text) -> List<Text> {
  stored = @rankings.row((@round, student)) else return []
  stored.read(private_rows.read_as(student))?.best_first else []
}

pub spec fn Class.backup_of(self, student: Text) -> Backup {
  stored = @rankings.row((@round, student)) else return Backup {}
  stored.read(private_rows.read_as(student))?.backup else Backup {}
}

pub spec fn Class.has_excluded(self, student: Text, other: Text) -> Bool {
  @backup_of(student).excluded.has(other)
}

spec fn Class.roommate_of(self, placements: Placements, student: Text) -> Text? {
  placements.row((@round, student))?.roommate
}
