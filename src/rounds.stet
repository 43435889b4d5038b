// How officers open a round and keep its details up to date.
import calls { Edit }
import time
import server/backend { After, Now, Staff, Tx }
import ./access
import ./join_codes
import ./state { State }

pub type Title = state.Title

pub data Details { title: Title, due: time.Date }

// How many students are in a round, how many have ranked someone, and how many have a backup on.
pub data Turnout { students: Size, ranked: Size, backups: Size }

// How a round ended. Its pairing is stable if there are no temptations.
pub data Report {
  closed_at: Moment,
  pairs: Int,
  backup_pairs: Size,
  unpaired: Int,
  temptations: Size,
}

// A round as officers see it. It has a report once it has closed.
pub data Summary {
  key number: Int,
  details: Details,
  join_code: Text,
  turnout: Turnout,
  report: Report?,
}

pub fn summary(db: State, staff: Staff, number: Int) -> Summary {
  round = db.rounds.get(number) else fail calls.not_found("There's no such round.")
  summary_of(db, staff, number, round)
}

fn summary_of(db: State, staff: Staff, number: Int, round: state.Round) -> Summary {
  students = db.students_in(number)
  ranked = students.count(id => access.ranking_size(db, staff, number, id) > 0)
  backups = students.count(id => access.has_backup(db, staff, number, id))
  Summary {
    number,
    details: details_of(round),
    join_code: round.join_code,
    turnout: Turnout { students: students.size, ranked, backups },
    report: round.outcome.map(outcome => report(db, number, outcome)),
  }
}

fn report(db: State, number: Int, outcome: state.Outcome) -> Report {
  placements = db.placements.all().under(number).values()
  unpaired = placements.count(placement => placement.roommate is none)
  Report {
    closed_at: outcome.closed_at,
    pairs: (placements.size - unpaired) / 2,
    backup_pairs: outcome.backup_pairs,
    unpaired,
    temptations: outcome.temptations,
  }
}

pub fn details_of(round: state.Round) -> Details { Details { title: round.title, due: round.due } }

// Gives the newest first.
export query list(staff: Staff, db: State) -> List<Summary> {
  db.rounds.all()
    .reversed()
    .to_list()
    .map(((number, round)) => summary_of(db, staff, number, round))
}

export query one(staff: Staff, db: State, number: Int) -> Summary {
  // The officer is told the count that was saved, which is 0 only for a stable pairing.
  claim succeeds == (db.rounds.row(number) is not none)
  claim if succeeds {
    result.report?.temptations == db.rounds.row(number)?.outcome?.temptations
  }

  summary(db, staff, number)
}

export mutation open(_: Staff, details: Details) -> After<Opening, Int> {
  After(Opening { details, join_code: join_codes.random() })
}

data Opening { details: Details, join_code: Text }

Opening is backend.Change {
  fn save(self, _: Staff, edit db: State, edit tx: Tx) -> Int {
    if db.open_round() is not none {
      fail calls.invalid("A round is already open. Close it before you open another.")
    }

    check_not_past(@details.due, tx.now)
    number = db.rounds.size() + 1
    db.rounds.insert(number, state.Round {
      title: @details.title,
      due: @details.due,
      join_code: @join_code,
    })

    number
  }
}

export mutation update(
  _: Staff,
  edit db: State,
  now: Now,
  number: Int,
  change: Edit<Details>,
) -> Details {
  round = still_open(db, number)
  details = change.over(details_of(round))
  if details.due != round.due { check_not_past(details.due, now) }
  db.rounds.put(number, state.Round { ..round, title: details.title, due: details.due })
  details
}

// For a code that has reached the wrong people. Those who have joined stay in.
export mutation replace_code(_: Staff, number: Int) -> After<NewCode, ()> {
  After(NewCode { number, join_code: join_codes.random() })
}

data NewCode { number: Int, join_code: Text }

NewCode is backend.Change {
  fn save(self, _: Staff, edit db: State, edit _tx: Tx) {
    round = still_open(db, @number)
    db.rounds.put(@number, state.Round { ..round, join_code: @join_code })
  }
}

pub fn still_open(db: State, number: Int) -> state.Round {
  round = db.rounds.get(number) else fail calls.not_found("There's no such round.")
  if round.outcome is not none {
    fail calls.invalid("This round has closed, so nothing in it can change.")
  }

  round
}

// The server doesn't know the office's time zone, so a day is past once it has ended everywhere.
fn check_not_past(due: time.Date, now: Moment) {
  if due < time.date(now - 12h) {
    fail calls.invalid("That date has already passed.", field: "due")
  }
}
