// Checks a result against the saved rankings, as a round closes. It shares no code with pairing/,
// so it would notice a slip in what's given to the algorithm, or in how its answer is saved.

// One student's ranking, and what they got.
pub data Case { best_first: List<Text>, roommate: Text? }

pub fn roommates_are_mutual(cases: Map<Text, Case>) -> Bool {
  cases.all((id, case) => {
    roommate = case.roommate else return true
    roommate != id and case.best_first.has(roommate) and cases.get(roommate)?.roommate == id
  })
}

pub fn count_temptations(cases: Map<Text, Case>) -> Int {
  var count = 0
  for id, case in cases {
    count += preferred(case)
      .count(other => id < other and cases.get(other) is some(theirs) and preferred(theirs).has(id))
  }

  count
}

// The classmates that a student would rather have than what they got.
fn preferred(case: Case) -> [Text] {
  place = case.best_first.find_where(id => case.roommate == id) else case.best_first.size
  case.best_first[..place]
}
