// Takes generated classes through two rounds, on the server and in a plain model of NOTES.md.
import server/scenarios { TestClient, kill, start }
import ../share/habits { Habits, Level }
import ./account { joined, signed_in }
import ./closing { close_round }
import ./main { play }
import ./marks { set_smoking }
import ./notices { MyNotice }
import ./pairs { open_with }
import ./pairing/preferences { all_pairings, count_by_hand, random_lists }
import ./people { id_of }
import ./profiles { sample_profile, write_profile }
import ./rounds { Summary, Title }

const names: List<Text> = ["ann", "bo", "cy", "di", "ed", "flo"]

type Student = Size where it < 6

type Action =
  | join(Student)
  | leave(Student)
  | take_out(Student)
  | add(Student, Student)
  | remove(Student, Student)
  | move(Student, Student, before: Student?)
  | set_smoking(Student, Level)
  | keep(Student, Student, shown: Level)
  | end_first_pair(Student)
  | crash

type Actions = List<Action> where it.size <= 20

// The server's side, with the round that's being played.
data Campus { officer: TestClient, students: List<TestClient>, ids: List<Text>, round: Summary }

// One student's side of the model.
data Model {
  is_in: Bool = false,
  ranking: List<Size> = [],
  smoking: Level = :middle,
  accepted: Map<Size, Level> = Map(),
  has_result: Bool = false,
  roommate: Size? = none,
  first_roommate: Size? = none,
  unpaired_in: Text? = none,
  notice: MyNotice? = none,
}

test "the server agrees with a plain model" (
  seed: Int,
  first: Actions,
  dropout: Student,
  second: Actions,
) with scenarios {
  set_time_limit(5m)
  play(() => {
    (officer, students) = (signed_in("admin"), names.map(name => joined(name)))
    for at, student in students { write_profile(student, sample_profile("I'm {names[at]}.")) }
    ids = names.map(name => id_of(officer, name))
    var models = List.filled(names.size, Model {})
    for (is_first, percent, actions) in [(true, 55, copy first), (false, 100, copy second)] {
      title: Title = if is_first { "Fall" } else { "Late" }
      campus = Campus { officer, students, ids, round: open_with(officer, title, []) }
      opening: List<Action> = [:end_first_pair(dropout)]
      for action in opening + ranking_up(random_lists(seed, names.size, percent)) + actions {
        expect campus.accepts(action) == apply(edit models, action, title)
      }

      for at, student in students { check_result(student, models[at]) }

      lists = check_rankings(campus, models)
      close_round(officer, campus.round.number)
      partners = check_published(campus, models, lists)
      for at in 0..names.size {
        if models[at].is_in {
          roommate = if partners[at] == at { none } else { some(partners[at]) }
          models[at] = Model {
            smoking: models[at].smoking,
            has_result: true,
            roommate,
            first_roommate: if is_first { roommate } else { models[at].first_roommate },
            unpaired_in: if roommate is none { some(Text(title)) } else { none },
          }
        }

        check_result(students[at], models[at])
      }
    }
  })
}

// Generated actions alone would seldom build up rankings that are worth pairing.
fn ranking_up(lists: [List<Size>]) -> List<Action> {
  var actions = List.filled_by(lists.size, student => Action.join(student))
  for student, list in lists {
    for other in list { actions.push(:add(student, other)) }
  }

  actions
}

// Returns whether the action should be accepted.
fn apply(edit models: List<Model>, action: Action, title: Text) -> Bool {
  match action {
    :join(student) => {
      if models[student].roommate is not none { return false }
      models[student].is_in = true
      models[student].notice = none
    }
    :leave(student) | :add(student, _) | :remove(student, _) | :move(student, _, _)
      if not models[student].is_in => return false
    :leave(student) | :take_out(student) => {
      if action is :take_out(_) and models[student].is_in {
        models[student].notice = :taken_out(title)
      }

      models[student].is_in = false
      models[student].ranking = []
    }
    :add(student, other) => {
      if other == student or not models[other].is_in { return false }
      if not models[student].ranking.has(other) {
        models[student].ranking.push(other)
        models[student].accepted[other] = models[other].smoking
      }
    }
    :remove(student, other) => models[student].ranking.retain(it => it != other)
    :move(student, other, before) => {
      edit ranking = models[student].ranking
      if not ranking.has(other) or not ranking.has(before else other) { return false }
      if before == other { return true }
      ranking.retain(it => it != other)
      ranking.insert(ranking.find_where(it => before == it) else ranking.size, other)
    }
    :set_smoking(student, level) => models[student].smoking = level
    :keep(student, other, shown) => {
      if not models[student].ranking.has(other) { return false }
      models[student].accepted[other] = shown
    }
    :end_first_pair(student) => {
      other = models[student].first_roommate else return false
      if models[student].roommate is none { return true }
      for at in [Size(student), other] {
        models[at] = Model {
          ..models[at],
          has_result: false,
          roommate: none,
          notice: :pair_ended("Fall"),
        }
      }
    }
    :crash => {}
  }

  true
}

fn Campus.accepts(self, action: Action) -> Bool {
  round = @round.number
  reply = match action {
    :join(at) => @students[at].post_call(Server.entries.join(round, @round.join_code))
    :leave(at) => @students[at].post_call(Server.entries.leave(round))
    :take_out(at) => @officer.post_call(Server.roster.take_out(round, @ids[at]))
    :add(at, other) => @students[at].post_call(Server.rankings.add(round, @ids[other]))
    :remove(at, other) => @students[at].post_call(Server.rankings.remove(round, @ids[other]))
    :move(at, other, before) => @students[at].post_call(
      Server.rankings.move(round, @ids[other], before.map(it => copy @ids[it]))
    )
    :set_smoking(at, level) => {
      set_smoking(@students[at], level)
      return true
    }
    :keep(at, other, smoking) => {
      shown = Habits { ..sample_profile("Hi.").habits, smoking }
      @students[at].post_call(Server.rankings.keep(round, @ids[other], shown))
    }
    :end_first_pair(at) => @officer.post_call(Server.pairs.end(1, @ids[at]))
    :crash => {
      kill()
      start([])
      return true
    }
  }

  expect reply.status() < 500
  reply.status() == 200
}

// Returns everyone's ranking, without those who have left.
fn check_rankings(campus: Campus, models: [Model]) -> List<List<Size>> {
  for at, student in campus.students {
    if models[at].is_in {
      expect rankings.ranked_names(student) == models[at].ranking.map(other => {
        if models[other].is_in { copy names[other] } else { "{names[other]} (left)" }
      })

      changes = models[at].ranking.map(other => {
        (accepted, current) = (models[at].accepted.get(other), models[other].smoking)
        if models[other].is_in and accepted != current {
          accepted.map(it => (it, current))
        } else {
          none
        }
      })

      expect changes == student.send(Server.rankings.mine()).classmates.map(choice => {
        choice.mark.map(mark => (mark.accepted.smoking, mark.current.smoking))
      })

      expect student.send(Server.entries.progress()).round?.marked
        == changes.count(it => it is not none)
    }
  }

  models.map(model => model.ranking.filter(other => models[other].is_in))
}

// Returns everyone's partner, as the officer is shown them.
fn check_published(campus: Campus, models: [Model], lists: [List<Size>]) -> List<Size> {
  rows = campus.officer.send(Server.roster.students(campus.round.number))
  var partners = List<Size>()
  for at, name in names {
    expect rows.count(row => row.name == name) == Int(models[at].is_in)
    roommate = rows.first_where(row => row.name == name)?.roommate?.name
    partners.push(names.find_where(other => roommate == other) else at)
  }

  (pairings, temptations) = (all_pairings(lists), count_by_hand(lists, partners))
  expect pairings.has(partners)
  expect (temptations == 0) == pairings.any(other => count_by_hand(lists, other) == 0)

  report = campus.officer.send(Server.rounds.one(campus.round.number)).report
  unpaired = rows.count(row => row.roommate is none)
  expect report?.temptations == temptations
  expect report?.unpaired == unpaired and report?.pairs == (rows.size - unpaired) / 2
  partners
}

fn check_result(student: TestClient, model: Model) {
  shown = student.send(Server.results.mine())
  expect (shown is not none) == model.has_result
  expect shown?.roommate.map(it => "{it.name}, {it.email}, {it.profile.about}")
    == model.roommate.map(at => "{names[at]}, {names[at]}@example.com, I'm {names[at]}.")

  unpaired = if model.is_in {
    none
  } else {
    model.unpaired_in.map(title => MyNotice.unpaired(title))
  }

  expect student.send(Server.notices.mine())
    == if model.notice is none { unpaired } else { model.notice }
}
