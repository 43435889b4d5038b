// The rules of a round's result, in terms of the saved rows. None of this runs.
//
// It shares no definition with pairing/ or audit.stet, so that a slip there can't change it too.
part stability_proof

import server/private_rows { Private }
import server/store
import ./state { Entry, Placement, PlacementIndexes, Ranking, State }

pub type Placements = store.Table<(Int, Text), Placement, store.InMemory, PlacementIndexes>

// One round's students and their rankings.
pub data Class {
  round: Int,
  entries: store.Table<(Int, Text), Entry>,
  rankings: store.Table<(Int, Text), Private<Ranking>>,
}

pub spec fn class_of(db: State, round: Int) -> Class {
  Class { round, entries: db.entries, rankings: db.saved_rankings() }
}

// Whether `placements` is a result that the round may close with.
pub spec fn Class.is_right_result(self, placements: Placements, temptations: Size) -> Bool {
  opaque

  has_stable_pairing = any others: Placements { @is_stable(others) }
  @is_pairing(placements)
    and @wastes_no_pair(placements)
    and @is_stable(placements) == has_stable_pairing
    and (temptations == 0) == has_stable_pairing
    and any pairs: List<(Text, Text)> {
      pairs.size == temptations and @are_all_tempted(placements, pairs)
    }
}

// Everyone has one roommate or is unpaired, and roommates have both listed each other.
spec fn Class.is_pairing(self, placements: Placements) -> Bool {
  every student: Text {
    if @is_in(student) {
      placements.row((@round, student)) is some(placement)
        and if placement.roommate is some(roommate) {
          @are_mutual(student, roommate) and @roommate_of(placements, roommate) == student
        }
    }
  }
}

spec fn Class.wastes_no_pair(self, placements: Placements) -> Bool {
  every one: Text {
    every other: Text {
      if @are_mutual(one, other) {
        @roommate_of(placements, one) is not none or @roommate_of(placements, other) is not none
      }
    }
  }
}

spec fn Class.is_stable(self, placements: Placements) -> Bool {
  @is_pairing(placements) and every one: Text {
    every other: Text { not @are_tempted(placements, one, other) }
  }
}

// `pairs` has each two students who are tempted just once, one way round or the other.
spec fn Class.are_all_tempted(self, placements: Placements, pairs: [(Text, Text)]) -> Bool {
  pairs.all_distinct(pair => pair)
    and (every (one, other) in pairs {
      @are_tempted(placements, one, other) and not pairs.has((other, one))
    })
    and every one: Text {
      every other: Text {
        if @are_tempted(placements, one, other) {
          pairs.has((one, other)) or pairs.has((other, one))
        }
      }
    }
}

spec fn Class.are_tempted(self, placements: Placements, one: Text, other: Text) -> Bool {
  @are_mutual(one, other)
    and would_rather(@ranking_of(one), other, @roommate_of(placements, one))
    and would_rather(@ranking_of(other), one, @roommate_of(placements, other))
}

// A student would rather have anyone that they listed than nobody.
spec fn would_rather(ranking: [Text], other: Text, roommate: Text?) -> Bool {
  place = ranking.find(other) else return false
  current = roommate else return true
  place < (ranking.find(current) else ranking.size)
}

spec fn Class.are_mutual(self, one: Text, other: Text) -> Bool {
  one != other
    and @is_in(one)
    and @is_in(other)
    and @ranking_of(one).has(other)
    and @ranking_of(other).has(one)
}

pub spec fn Class.is_in(self, student: Text) -> Bool { @entries.row((@round, student)) is not none }

pub spec fn Class.ranking_of(self, student: Text) -> List<Text> {
  stored = @rankings.row((@round, student)) else return []
  stored.read(private_rows.read_as(student))?.best_first else []
}

spec fn Class.roommate_of(self, placements: Placements, student: Text) -> Text? {
  placements.row((@round, student))?.roommate
}
